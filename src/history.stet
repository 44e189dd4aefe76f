// Lets a recipe tell its own amounts, rows and subroutines from another recipe's.
//
// A recipe is a plain value, so it has no identity, and a random one would make every program that
// imports this package grant it the Random port. So a recipe keeps a hash of all that's been done
// to it, and each handle is stamped with the hash at the moment that it was made. Another recipe
// knows that stamp only if it was the same up to that moment, as a later copy is.

import xxh { Xxh64 }

pub type Stamp = distinct u64

pub type History { hash: Xxh64 = Xxh64.new() }

pub fn History.new() -> History { History {} }

// The size comes first, so that a name can't pass for several events.
pub fn History.note(edit self, event: Str) {
  @hash.add(u64(event.size).le_bytes())
  @hash.add(event)
}

// Returns a different stamp each time.
pub fn History.stamp(edit self) -> Stamp {
  @note("stamp")
  Stamp(@hash.digest())
}
