// What the threads demand of the next passage. The server decides by this, and the writing desk
// uses it to offer only what will be accepted.

// `passages_left` includes the one that's about to be written.
pub data Room { open_threads: Size, passages_left: Size }

// Each passage resolves at most one thread, so from here on none can be wasted.
pub fn Room.must_resolve_oldest(self) -> Bool { @open_threads >= @passages_left }

pub fn Room.may_open(self, also_resolves: Bool) -> Bool {
  open_afterward = if also_resolves { @open_threads } else { @open_threads + 1 }
  open_afterward < @passages_left
}
