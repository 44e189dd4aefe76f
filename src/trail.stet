// Where a bound was given. Bounds share the places of the calls around them, so a recursion with a
// bound at every depth doesn't take quadratic memory.

import ./problem { Place }

pub data Trail { place: Place, caller: Frozen<Trail>? }

// Returns the places outermost first, as a Stop has them.
pub fn Trail.places(self) -> List<Place> {
  var places: List<Place> = [@place], next = copy @caller
  while next.take() is some(caller) {
    places.push(caller.place)
    next = copy caller.caller
  }

  places.reversed()
}
