// A list or a set keeps its memory when it gets shorter. If many are long in turn, that takes
// quadratic memory, so this says when to give it back.

// The most items that a collection has held since it last gave any memory back.
pub type Capacity = Size

// Memory for this many is always kept, so that short values needn't allocate.
pub const min_capacity = 8

// Call this after each removal, at least. It returns whether the collection has to be shrunk to
// fit, which is seldom enough that the removals pay for it.
pub inline fn note_size(edit held: Capacity, size: Size) -> Bool {
  claim suits(held, size)

  is_wasteful = held > max(4 * size, min_capacity)
  held = max(if is_wasteful { min_capacity } else { held }, size)
  is_wasteful
}

pub spec fn suits(held: Int, size: Int) -> Bool {
  size <= held and (held <= min_capacity or held <= 4 * size)
}
