// Makes up towns. The same plan, difficulty and seed always give the same town, so every draw from
// `rng` has to keep its place.
import random { Rng }
import ./difficulty { Difficulty, looks_hard, unsolved }
import ./fairness { is_fair, one_answer_is_fair }
import ./grid { Junction }
import ./layout { Layout, Plan, scatter }
import ./phase { full_turn }
import ./town { Dials, Town }

// A town in the making, with its answer and the generators that plain steps don't reach.
type Draft { town: Town, answer: Dials, stuck: List<Junction> }
  claim @town.is_well_laid_out() and @town.has_few_zeros()

pub fn build(plan: Plan, difficulty: Difficulty, seed: Int) -> Town {
  claim is_fair(result) and difficulty.is_met_by(result)

  // With the same numbers, a hard town would begin as a copy of its plain namesake.
  var rng = if difficulty == :hard { random.stream(seed, 1) } else { random.new(seed) }
  loop {
    if search(plan, difficulty, edit rng) is some(town) and difficulty.is_met_by(town) {
      proof one_answer_is_fair(town)
      return town
    }
  }
}

// Starts from random positions, and moves one generator at a time. A move is kept unless it makes
// plain steps stop sooner. Once they finish the town, a plain one is done. For a hard one the
// search wanders among such towns, until one more move leaves a town that needs a supposition.
fn search(plan: Plan, difficulty: Difficulty, edit rng: Rng) -> Town? {
  claim if result is some(town) { town.is_well_laid_out() and town.has_few_zeros() }

  var layout = Layout.draw(plan, edit rng)
  if difficulty == :hard { layout.draw_numbered_lots(edit rng) }
  var draft = try Draft.of(layout, scatter(plan, edit rng), difficulty)
  var tries_left = difficulty.patience
  while tries_left > 0 {
    tries_left -= 1
    is_finished = draft.stuck.is_empty()
    if is_finished and difficulty == :plain {
      return with_fewer_numbers(draft.town, plan.numbers, edit rng)
    }

    junction = try draft.junction_to_move(edit rng)
    var moved = draft.answer
    moved[junction] = rng.below(full_turn)
    if moved[junction] == draft.answer[junction] { continue }
    next = Draft.of(layout, moved, difficulty) else continue

    // Where only one or two generators are stuck, they nearly always have a second answer.
    if is_finished and next.stuck.size > 2 and looks_hard(next.town, next.answer, junction) {
      return next.town
    }

    if next.stuck.size < draft.stuck.size { tries_left = difficulty.patience }
    if next.stuck.size <= draft.stuck.size { draft = next }
  }

  none
}

fn Draft.of(layout: Layout, take answer: Dials, difficulty: Difficulty) -> Draft? {
  town = try layout.survey(answer)
  if unsolved(town, difficulty) is some(stuck) { return Draft { town, answer, stuck } }

  // A hard town with no start is passed over, but a plain one is worked on as wholly unsolved.
  if difficulty == :hard { return none }
  Draft { stuck: town.junctions().filter(it => it != town.known), town, answer }
}

// A corner between two equal dials is ambiguous wherever it's put, so sometimes a neighbor has to
// move instead.
fn Draft.junction_to_move(self, edit rng: Rng) -> Junction? {
  junction = try if @stuck.is_empty() { rng.choice(@town.junctions()) } else { rng.choice(@stuck) }
  if rng.below(3) == 0 { rng.choice(@town.wires_into(junction))?.from } else { junction }
}

fn with_fewer_numbers(take town: Town, wanted: Int, edit rng: Rng) -> Town {
  proved require town.is_well_laid_out()
  claim result.is_well_laid_out() and result.wires == old town.wires

  var order = List.filled_by(town.blocks.size, index => index)
  rng.shuffle(edit order)
  for index in order {
    if town.blocks.count(block => block.turns is not none) <= wanted { break }
    turns = town.blocks[index].turns.take()
    if unsolved(town, :plain) is not some([]) { town.blocks[index].turns = turns }
  }

  town
}
