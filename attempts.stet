// What every section and strip has to know about the block that's being written.

must not panic

import ./format { Header }
import ./gain { Percent }
import ./model { Block }

// One try at storing a block, at its header's depth. A block that a flush cut short `is_flushed`.
pub data Attempt { header: Header, is_flushed: Bool, limit: Percent }

pub spec fn Attempt.is_for(self, block: Block) -> Bool {
  @header.instants == block.instants()
    and @is_flushed == (@header.instants < block.capacity)
    and @limit == block.limit
}

// Whether this is more of one frequency's samples than the block may clip.
pub inline fn Attempt.exceeds_limit(self, clipped: u16) -> Bool {
  gain.exceeds_limit(clipped, @header.instants, @limit)
}
