// A character that's being chosen by tapping its key.
import ./layout { Cycle, KeyCode }

pub type Tap {
  pub readonly key: KeyCode,
  pub readonly cycle: Cycle,
  pub readonly chosen: Size,
  // From this time on, the character is committed.
  pub readonly deadline: Duration,
} where chosen < cycle.size

pub fn Tap.new(key: KeyCode, take cycle: Cycle, deadline: Duration) -> Tap {
  Tap { key, cycle, chosen: 0, deadline }
}

pub fn Tap.character(self) -> Char { @cycle[@chosen] }

// Moves to the key's next character, and from its last back to its first.
pub fn Tap.repeat(edit self, deadline: Duration) {
  @chosen = (@chosen + 1) % @cycle.size
  @deadline = deadline
}
