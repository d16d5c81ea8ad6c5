// Says where a growing array pushes the others, worked out plainly, an address at a time. The
// claims on `resize` are written in these terms, and nothing here is compiled.

part proofs/pushes

import ./catalog { Block, Catalog, Entry }
import ./memory { PageSize }
import ./planner { Policy, Tally }

// One of the `arrays` ended at `old_end`, and is to end at `end`.
pub spec data Push { arrays: Catalog, page_size: PageSize, policy: Policy, old_end: Int, end: Int }

// What it takes to push the arrays that start below `limit`. One that starts at or after the new
// end of the array before it stays, and so do all above it.
pub spec fn Push.tally(self, limit: Int) -> Tally {
  decreases limit - @old_end
  claim result.top >= @end and result.arrays_unmoved == 0

  if limit <= @old_end { return Tally { top: @end } }
  (from, earlier) = (limit - 1, @tally(limit - 1))
  size = @arrays.space_at(from)
  if size == 0 or from >= earlier.top { return earlier }
  earlier.with_pushed(@page_size, @policy, from, size)
}

pub spec fn Push.total(self) -> Tally { @tally(memory.max_capacity) }

// An array at its new address.
pub spec fn Push.placed(self, entry: Entry) -> Entry {
  if entry.address < @old_end or entry.address >= @tally(entry.address).top { return entry }
  Entry { ..entry, address: @tally(entry.address + 1).top - entry.space() }
}

// No array that starts at or above this address moves.
pub spec fn Push.stops_at(self, address: Int) -> Bool {
  address <= memory.max_capacity
    and @total() == @tally(address)
    and @shifts(address, memory.max_capacity, 0)
}

// Any remapping as a whole costs less than copying the same pages, and the padding fits the total.
pub proof fn pushing_keeps_to_policy(push: Push, limit: Int) {
  decreases limit - push.old_end
  claim planner.has_paid_off(push.tally(limit), push.policy, push.page_size)
  claim if push.policy.max_total_padding is some(total) { push.tally(limit).padding <= total }

  if limit > push.old_end { pushing_keeps_to_policy(push, limit - 1) }
}
