// Checks a hint's words against the map, as a doubting player would. It never sees the deduction,
// and shares no arithmetic with the rules.
import ../rules/marks { Marks }
import ../rules/samples { at }
import ../rules/town { Town, Wire }

pub data Reader { town: Town, marks: Marks }

pub type Argument =
  | no_gap
  | ahead
  | behind
  | own_dials
  | next_dial
  | numbered_loop(wires: Int)
  | blank_loop(wires: Int)
  | wrong_gap
  | wrong_arrow

// The choice that a hint supposes, in order to rule it out.
data Choice { ahead: Text, behind: Text, gap: Int }

// The kind of argument that the words make. It's none unless every figure in them is the map's, and
// the argument holds.
pub fn Reader.accept(self, words: Str) -> Argument? {
  if blanks(words, "_ is at _. _") is [name, hour, why] and name.size == 2 {
    return @accept_count(name, try hour.to_int(), why)
  }

  [leader, other, supposed, why] = blanks(words, "_ leads _. If _ led, _") else return none
  choice = Choice { ahead: other, behind: leader, gap: try @meter(leader, other) }
  if supposed != other or choice.gap == 0 { return none }
  if why.starts_with("the steps") { @accept_loop(choice, why) } else { @accept_dial(choice, why) }
}

// The kinds of argument in a supposition's steps and then its conflict, if they all hold.
pub fn Reader.accept_supposition(
  self,
  opening: Str,
  steps: [Text],
  conflict: Str,
) -> List<Argument>? {
  [leader, other, supposed] = blanks(opening, "_ leads _. Suppose _ led.") else return none
  if supposed != other or steps.size > 6 { return none }
  var reader = copy self, arguments = List<Argument>()
  choice = try reader.point(other, leader)
  for words in steps { arguments.push(try reader.follow(words)) }
  arguments + [try reader.accept_conflict(choice, try conflict.strip_prefix("But then "))]
}

// Checks one step, and makes its mark.
fn Reader.follow(edit self, words: Str) -> Argument? {
  if blanks(words, "_ would be at _. _") is [name, hour, why] and name.size == 2 {
    argument = try @accept_count(name, try hour.to_int(), why)
    @marks.dials[at(name)] = (try hour.to_int()) % 12
    return argument
  }

  if blanks(words, "_ would lead _, to get from _ to _.") is [leader, other, from, to] {
    step = shorter_way(try @quoted_hour(from), try @quoted_hour(to))
    return if (try @point(leader, other)).step(from[..2], to[..2]) == step {
      :own_dials
    } else {
      none
    }
  }

  [leader, other, why] = blanks(words, "_ would lead _. Otherwise _") else return none
  argument = try @accept("{leader} leads {other}. If {other} led, {why}")
  _ = try @point(leader, other)
  argument
}

fn Reader.point(edit self, ahead: Str, behind: Str) -> Choice? {
  gap = try @meter(ahead, behind)
  @marks.draw_arrow(Wire { from: at(behind), to: at(ahead), gap }, 1)
  Choice { ahead, behind, gap }
}

fn Reader.accept_conflict(self, choice: Choice, why: Str) -> Argument? {
  if why.starts_with("the steps") { return @accept_loop(choice, why) }
  if blanks(why, "_ would be ahead of _, and yet _ would lead.") is [ahead, behind, leader] {
    step = shorter_way(try @quoted_hour(behind), try @quoted_hour(ahead))
    is_sound = step > 0 and leader == behind[..2] and @step(ahead[..2], leader) == step
    return if is_sound { :wrong_arrow } else { none }
  }

  [one, apart, other, meter] =
    blanks(why, "_ would be _ from _, and their meter reads _.") else return none
  gap = shorter_way(try @quoted_hour(one), try @quoted_hour(other)).abs()
  reading = try @meter(one[..2], other[..2])
  if apart == "{gap}" and meter == "{reading}" and gap != reading { :wrong_gap } else { none }
}

fn Reader.accept_count(self, name: Str, hour: Int, why: Str) -> Argument? {
  if blanks(why, "Its meter shows no gap from _.") is [dial] {
    return if @counts_to(dial, 0, name, hour) { :no_gap } else { none }
  }

  for gap in 1..=5 {
    steps = if gap == 1 { "1 step" } else { "{gap} steps" }
    if blanks(why, "It's {steps} ahead of _.") is [dial] and @counts_to(dial, gap, name, hour) {
      return :ahead
    }

    if blanks(why, "It's {steps} behind _.") is [dial] and @counts_to(dial, -gap, name, hour) {
      return :behind
    }
  }

  none
}

fn Reader.counts_to(self, dial: Str, step: Int, name: Str, hour: Int) -> Bool {
  start = @quoted_hour(dial) else return false
  @step(dial[..2], name) == step and hour == on_clock(start + step)
}

fn Reader.accept_dial(self, choice: Choice, why: Str) -> Argument? {
  for (from, to) in [(choice.ahead, choice.behind), (choice.behind, choice.ahead)] {
    start = @hour(from) else continue
    landed = on_clock(start + try choice.step(from, to))
    clash = why.strip_prefix("{to} would be at {landed}") else continue
    if @hour(to) is some(shown) and shown != landed and clash == ", but its dial shows {shown}." {
      return :own_dials
    }

    [apart, dial, meter] =
      blanks(clash, ". That's _ from _, but their meter reads _.") else return none
    gap = shorter_way(try @quoted_hour(dial), landed).abs()
    reading = try @meter(dial[..2], to)
    if apart == "{gap}" and meter == "{reading}" and gap != reading { return :next_dial }
  }

  none
}

fn Reader.accept_loop(self, choice: Choice, why: Str) -> Argument? {
  [start, top_left, bottom_right, listed, goal] = blanks(
    why,
    "the steps from _ round block _–_ would be _. Those can't total _.",
  ) else return none
  ring = clockwise(top_left, bottom_right)
  block = try @town.blocks.first_where(it => {
    Set.of(it.wires.map(wire => wire.from)) == Set.of(ring.map(name => at(name)))
  })

  terms = listed.split_text(", ").list().map(term => "{term}")
  totals = try totals_of(terms)
  if not @has_steps(terms, start, ring, choice) { return none }
  if block.turns is some(turns) {
    is_sound = goal == with_sign(12 * turns) and not totals.has(12 * turns)
    return if is_sound { :numbered_loop(ring.size) } else { none }
  }

  [dial] = blanks(goal, "a multiple of 12, so they'd never come back to _") else return none
  is_home = @quoted_hour(dial) is not none and dial[..2] == start
  if is_home and totals.all(total => total % 12 != 0) { :blank_loop(ring.size) } else { none }
}

// Whether the terms are the steps round the ring from `start`. A hint may ignore an arrow that it
// can't vouch for, and write ±, but it has to give the supposed step its sign.
fn Reader.has_steps(self, terms: [Text], start: Str, ring: [Text], choice: Choice) -> Bool {
  first = ring.find_where(name => name == start) else return false
  for i, term in terms {
    (from, to) = (ring[(first + i) % ring.size], ring[(first + i + 1) % ring.size])
    gap = @meter(from, to) else return false
    is_right = if choice.step(from, to) is some(supposed) {
      term == with_sign(supposed)
    } else {
      (gap > 0 and term == "±{gap}") or (@step(from, to) is some(step) and term == with_sign(step))
    }

    if not is_right { return false }
  }

  terms.size == ring.size
}

fn totals_of(terms: [Text]) -> List<Int>? {
  var totals: List<Int> = [0]
  for term in terms {
    number = try term.replace("±", "").replace("−", "-").to_int()
    steps = if term.starts_with("±") { [number, -number] } else { [number, number] }
    totals = totals.flat_map(total => steps.map(step => total + step))
  }

  totals
}

fn Choice.step(self, from: Str, to: Str) -> Int? {
  if from == @behind and to == @ahead { return @gap }
  if from == @ahead and to == @behind { -@gap } else { none }
}

fn Reader.hour(self, name: Str) -> Int? { on_clock(try @marks.dials.get(at(name))) }

// The hour in a phrase such as "B2's 7", if that dial does show it.
fn Reader.quoted_hour(self, phrase: Str) -> Int? {
  hour = try @hour(phrase[..2])
  if phrase[2..] == "'s {hour}" { hour } else { none }
}

fn Reader.meter(self, a: Str, b: Str) -> Int? {
  ends = Set.of([at(a), at(b)])
  Int((try @town.wires.first_where(wire => Set.of([wire.from, wire.to]) == ends)).gap)
}

// The step that a meter points out, whether by an arrow or by its two dials.
fn Reader.step(self, from: Str, to: Str) -> Int? {
  gap = try @meter(from, to)
  if gap == 0 or @marks.arrows.keys().any(it => it.from == at(from) and it.to == at(to)) {
    return gap
  }

  if @marks.arrows.keys().any(it => it.from == at(to) and it.to == at(from)) { return -gap }
  step = shorter_way(try @hour(from), try @hour(to))
  if step.abs() == gap { step } else { none }
}

fn on_clock(hour: Int) -> Int { (hour + 11) % 12 + 1 }

fn shorter_way(from: Int, to: Int) -> Int { (to - from + 18) % 12 - 6 }

fn with_sign(number: Int) -> Text {
  if number > 0 { "+{number}" } else { "{number}".replace("-", "−") }
}

fn clockwise(top_left: Str, bottom_right: Str) -> List<Text> {
  (left, top, right, bottom) = (top_left[0], top_left[1], bottom_right[0], bottom_right[1])
  var ring = List<Text>()
  for letter in left..right { ring.push("{Char(letter)}{Char(top)}") }
  for digit in top..bottom { ring.push("{Char(right)}{Char(digit)}") }
  for letter in reverse left..right { ring.push("{Char(letter + 1)}{Char(bottom)}") }
  for digit in reverse top..bottom { ring.push("{Char(left)}{Char(digit + 1)}") }
  ring
}

// What the words have in place of each _ of the form, or nothing if they aren't of that form.
fn blanks(words: Str, form: Str) -> List<Text> {
  fixed = "{form}\n".split('_').list().map(part => "{part}")
  var rest = "{words.strip_prefix(fixed[0]) else return []}\n", filled = List<Text>()
  for part in fixed[1..] {
    (blank, some(after)) = rest.cut_text(part) else return []
    filled.push(blank)
    rest = after
  }

  filled
}
