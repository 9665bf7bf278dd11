// A set of identifiers that starts with all of them, and is narrowed by lists of owners.

import masks
import ./owners { OwnerList, Owners, lane_count }
import ./project { Id }
import ./wording { Wording }

// It has a bit for each identifier, or none until it's first narrowed.
pub type Sieve { bits: List<u64> = [] }

pub fn Sieve.new() -> Sieve { Sieve {} }

pub inline fn Sieve.reset(edit self) {
  claim identical(self, Sieve())

  @bits.clear()
}

inline fn Sieve.has(self, id: Id) -> Bool {
  bits = @bits.get(id / 64) else return true
  ((bits >> (id % 64)) & 1) != 0
}

// Returns the lanes of a block of owners that it has.
pub inline fn Sieve.lanes_in(self, block: [u64], owners: Owners) -> u16 {
  require block.size == lane_count

  if @bits.is_empty() { return u16.max_value() }
  masks.bitmask_x16(k => @has(owners.id_of(block[k])))
}

// Keeps just the identifiers that are in one of some lists.
internal fn Sieve.narrow(edit self, lists: [OwnerList], owners: Owners, wording: Wording) {
  proved require owners.are_for(wording) and every list in lists { list + 1 < owners.firsts.size }

  var kept = List<u64>.filled(wording.size().ceil_div(64), 0)
  for list in lists {
    for at in owners.firsts[list]..owners.firsts[list + 1] {
      id = owners.id_of(owners.items[at])
      kept[id / 64] |= u64(Int(@has(id))) << (id % 64)
    }
  }

  @bits = kept
}
