// The package's one limit on sizes, which is 2^48 bytes for a block and for a buffer.
//
// Some proofs also mention `Size.largest()`, which is 2^56. That limits nothing that a caller can
// do. It only shows that an offset fits in a Size, as any within this limit does.

// A buffer's bytes are held in one list, so this is the most that a list can hold. A block has the
// same limit, since it has to fit in its buffer.
pub const max_bytes = Size.max_items()

// The same number, as README.md gives it. Claims use this one, so that a slip in the code's limit
// can't change them too.
pub spec fn promised_max_bytes() -> Int { 1 << 48 }
