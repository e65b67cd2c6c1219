// Arithmetic on a dial of twelve positions. Position 0 is at the top, where a clock has its 12.

pub const full_turn = 12

pub type Position = Int where 0 <= it < full_turn

// What a meter can read. Six is left out, since neither of two opposite hands is ahead.
pub type Gap = Int where 0 <= it <= 5

// A move round the dial, which is clockwise if it's positive.
pub type Step = Int where -6 <= it <= 6

pub fn advance(position: Position, step: Step) -> Position {
  (position + step + full_turn) % full_turn
}

// The shorter way round from one position to another.
pub fn step_between(from: Position, to: Position) -> Step {
  claim advance(from, result) == to

  clockwise = (to - from + full_turn) % full_turn
  if clockwise <= 6 { clockwise } else { clockwise - full_turn }
}

pub fn distance(a: Position, b: Position) -> Int {
  claim result == min((a - b).abs(), 12 - (a - b).abs())

  step_between(a, b).abs()
}

// The number that a clock has at this position.
pub fn numeral(position: Position) -> Int {
  claim 1 <= result <= 12 and result % 12 == position

  if position == 0 { full_turn } else { position }
}

// A meter hides which generator is ahead, and nothing else.
pub proof fn meter_leaves_two_choices(from: Position, to: Position, gap: Gap) {
  claim (distance(from, to) == gap) == (to == advance(from, gap) or to == advance(from, -gap))
  claim if distance(from, to) == gap { step_between(to, from) == -step_between(from, to) }
}

expect step_between(10, 3) == 5
expect step_between(3, 10) == -5
expect distance(11, 1) == 2
expect advance(1, -4) == 9
