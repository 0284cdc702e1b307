// A handle means the same to every layout that accepts it.
part of proved

// Some items of an array are known wherever the array is, and are placed as it is.
pub proof fn items_keep_their_placement(layout: Layout, array: Parameter, first: Int, count: Int) {
  claim if layout.placement(array) is some(whole) and array.items(first, count) returns part {
    layout.placement(part) is some(placed) and identical(placed, whole)
  }
}

// Whichever layout a handle came from, no other takes it for a parameter with a different name,
// frequency or kind of item.
pub proof fn handle_keeps_its_meaning(layout: Layout, other: Layout, parameter: Parameter) {
  claim if layout.placement(parameter) is some(here) and other.placement(parameter) is some(there) {
    here.name == there.name
      and here.frequency == there.frequency
      and item_for(layout, parameter) == item_for(other, parameter)
  }
}
