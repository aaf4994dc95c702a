// Draws numbers by a rule that's simple enough to write in a ticket, so that the scripts can expect
// exact counts.

pub type Draws { x: Int }

pub fn Draws.new() -> Draws { Draws { x: 1 } }

pub fn Draws.below(edit self, n: Int) -> Int {
  @x = @x * 48271 % 2147483647
  @x % n
}
