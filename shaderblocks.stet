// Places drawing parameters in padded blocks by how often they change, and lists the byte ranges
// to upload at each draw.

pub module

import ./src/device
import ./src/layout

pub type Alignment = device.Alignment

pub type Frequency = device.Frequency
pub type Numbers = device.Numbers
pub type Shape = device.Shape

pub type DeclarationError = layout.DeclarationError
pub type Field = layout.Field
pub type Layout = layout.Layout
pub type Parameter = layout.Parameter
pub type Placement = layout.Placement
