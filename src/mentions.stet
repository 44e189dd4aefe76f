// The index that leads from an unknown to the cells that have a term for it.

import ./capacity { Capacity, min_capacity }
import ./linear { Linear, TermChange, Unknown }

// The position of a value in memory.
pub type Cell = Size

// Has a listing for each unknown, or none once it's been eliminated.
pub type Mentions { listings: List<Listing?> = [] }

// The cells that mention one unknown.
type Listing { cells: Set<Cell> = Set(), held: Capacity = min_capacity }

fn Listing.remove(edit self, cell: Cell) {
  @cells.swap_remove(cell)
  if capacity.note_size(edit @held, @cells.size) { @cells.shrink_to_fit() }
}

pub fn Mentions.new() -> Mentions { Mentions {} }

pub fn Mentions.unknown_count(self) -> Size { @listings.size }

pub fn Mentions.is_free(self, unknown: Unknown) -> Bool {
  @listings.get(Int(unknown)) is some(some(_))
}

pub fn Mentions.add_unknown(edit self) { @listings.push(Listing {}) }

pub fn Mentions.listed(self, unknown: Unknown) -> read Set<Cell> { @of(unknown).cells }

// Returns the cells that were listed.
pub fn Mentions.eliminate(edit self, unknown: Unknown) -> Set<Cell> {
  listing = @listings[Int(unknown)].take() else panic("an unknown is eliminated only once")
  listing.cells
}

// Lists a cell for each unknown in its new value.
pub fn Mentions.remember(edit self, cell: Cell, value: Linear) {
  claim @has_same_unknowns(old self)
  claim every unknown: Unknown {
    every other: Cell {
      @lists(unknown, other)
        == ((old self).lists(unknown, other)
          or (other == cell and linear.mentions(value.terms, unknown)))
    }
  }

  for term in value.terms { @record(cell, :gained(term.unknown)) }
}

// Stops listing a cell for the unknowns in its old value.
pub fn Mentions.forget(edit self, cell: Cell, value: Linear) {
  claim @has_same_unknowns(old self)
  claim every unknown: Unknown {
    every other: Cell {
      @lists(unknown, other)
        == ((old self).lists(unknown, other)
          and not (other == cell and linear.mentions(value.terms, unknown)))
    }
  }

  for term in value.terms { @record(cell, :lost(term.unknown)) }
}

pub fn Mentions.record_all(edit self, cell: Cell, changes: [TermChange]) {
  claim @follows(old self, cell, changes)

  for change in changes { @record(cell, change) }
}

fn Mentions.record(edit self, cell: Cell, change: TermChange) {
  claim @has_same_unknowns(old self)
  claim every unknown: Unknown {
    every other: Cell {
      @lists(unknown, other)
        == if other == cell and change == :gained(unknown) {
          true
        } else {
          (old self).lists(unknown, other) and not (other == cell and change == :lost(unknown))
        }
    }
  }

  match change {
    :gained(unknown) => @of(unknown).cells.add(cell)
    :lost(unknown) => @of(unknown).remove(cell)
  }
}

fn Mentions.of(self, unknown: Unknown) -> edit Listing {
  @listings[Int(unknown)] else panic("no value mentions an unknown that has been eliminated")
}

// The claims above are written in terms of these definitions.

pub spec fn Mentions.lists(self, unknown: Unknown, cell: Cell) -> Bool {
  @listings.get(Int(unknown)) is some(some(listing)) and listing.cells.has(cell)
}

pub spec fn Mentions.has_same_unknowns(self, before: Mentions) -> Bool {
  @listings.size == before.listings.size
    and every unknown: Unknown { @is_free(unknown) == before.is_free(unknown) }
}

// Whether this is `before` with one cell's changes made. An unknown that's both gained and lost may
// go either way.
pub spec fn Mentions.follows(self, before: Mentions, cell: Cell, changes: [TermChange]) -> Bool {
  @has_same_unknowns(before) and every unknown: Unknown {
    every other: Cell {
      is_gained = other == cell and changes.has(:gained(unknown))
      is_lost = other == cell and changes.has(:lost(unknown))
      (is_gained and is_lost)
        or @lists(unknown, other) == (is_gained or (before.lists(unknown, other) and not is_lost))
    }
  }
}

pub spec fn is_indexed(values: [Linear], index: Mentions, unknown: Unknown) -> Bool {
  every cell: Cell {
    index.lists(unknown, cell)
      == (cell < values.size and linear.mentions(values[cell].terms, unknown))
  }
}
