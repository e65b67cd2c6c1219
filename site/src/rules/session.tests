import json
import random
import ./samples { at, crossed_stall, dials_of, wire_between }
import ./walk { Landing }

type Action =
  | mark
  | suppose
  | keep
  | drop
  | start_over
  | light
  | undo
  | redo
  | hint
  | hint_here
  | reload

// The marks on the map, and those from when the open trial began.
data Model { marks: Marks, opened_with: Marks? }

fn random_mark(town: Town, edit rng: random.Rng) -> Move {
  (junction, wire) = (town.junctions()[rng.below(6)], town.wires[rng.below(7)])
  match rng.below(5) {
    0 => :set_dial(junction, rng.below(3))
    1 => :erase_dial(junction)
    2 => :toggle_maybe(junction, rng.below(3))
    3 => :draw_arrow(wire, if rng.below(2) == 0 { wire.gap } else { -wire.gap })
    else => :erase_arrow(wire)
  }
}

// Plays a move, and returns what the rules for trials say that it should leave.
fn play_both(action: Action, now: Model, edit session: Session, edit rng: random.Rng) -> Model {
  (town, answer) = (copy session.board.town.value, dials_of("12 1 5 / 9 4 12"))
  _ = session.play(match action {
    :suppose => :suppose
    :keep => :keep
    :drop => :drop
    :start_over => :start_over
    :light => :set_dials(answer.map((junction, position) => Landing { junction, position }))
    else => random_mark(town, edit rng)
  })

  if action == :start_over { return Model { marks: Marks.start(town), opened_with: none } }
  if now.marks.dials == answer { return now }
  match action {
    :suppose => Model { marks: now.marks, opened_with: now.opened_with else now.marks }
    :keep => Model { marks: now.marks, opened_with: none }
    :drop => Model { marks: now.opened_with else now.marks, opened_with: none }
    :light => Model { marks: Marks { dials: answer }, opened_with: none }
    else => Model { marks: session.board.work.marks, opened_with: now.opened_with }
  }
}

fn reloaded(session: Session) -> Session {
  var notebook = Notebook {}
  notebook.write("1", session.sheet(), false)
  Session.open(:tour(:first_light), json.decode<Notebook>(json.encode(notebook)))
}

test "trials agree with a plain model, through moves, Undo, Redo, hints and reloads" (seed: Int) {
  var rng = random.new(seed), session = Session.open(:tour(:first_light), Notebook {})
  var timeline: List<Model> = [Model { marks: session.board.work.marks, opened_with: none }]
  var now = 0
  common: List<Action> = [:mark, :mark, :mark, :mark, :suppose, :drop, :undo, :undo, :redo]
  actions = common + common + Action.all
  for _ in 0..100 {
    action = actions[rng.below(actions.size)]
    match action {
      :undo => if session.step_history(:undo) { now -= 1 }
      :redo => if session.step_history(:redo) { now += 1 }
      :hint => _ = session.ask_for_hint()
      :hint_here => _ = session.ask_about_block(rng.below(2))
      :reload => (session, timeline, now) = (reloaded(session), [timeline[now]], 0)
      else => {
        next = play_both(action, timeline[now], edit session, edit rng)
        if next != timeline[now] { (timeline, now) = (timeline[..now + 1] + [next], now + 1) }
      }
    }

    expect Model { marks: session.board.work.marks, opened_with: session.board.work.before_trial }
      == timeline[now]
    expect session.can_undo() == (now > 0) and session.can_redo() == (now < timeline.size - 1)
  }
}

// A move in Crossed Wires, mostly among the marks that its supposition is about.
fn random_try(town: Town, edit rng: random.Rng) -> Move {
  junction = at(["C2", "C2", "C3", "D2", "D1", "C1"][rng.below(6)])
  wire = town.wires_into(at("C2"))[rng.below(4)]
  match rng.below(12) {
    0 => :erase_dial(junction)
    1 | 2 => :set_dial(junction, [4, 8, 6][rng.below(3)])
    3 => :erase_arrow(wire)
    4 | 5 => :suppose
    6 => if rng.below(2) == 0 { :keep } else { :drop }
    else => :draw_arrow(wire, if rng.below(2) == 0 { wire.gap } else { -wire.gap })
  }
}

test "however a supposition is tried, it says no more is off than it did, and is counted once" (
  seed: Int,
) {
  var rng = random.new(seed), session = Session.open(:hard_lesson, Notebook {})
  (town, stall) = (copy session.board.town.value, dials_of(crossed_stall))
  _ = session.play(:set_dials(stall.map((junction, position) => Landing { junction, position })))
  expect session.ask_for_hint() and session.play(:suppose)
  given = copy session.hint()
  while session.board.work.is_in_trial() and session.board.work.marks.dials.get(at("C1")) == 6 {
    expect session.hint() == given and not session.is_correcting() and session.hints_given == 1
    _ = match rng.below(6) {
      0 => session.step_history(:undo)
      1 => session.step_history(:redo)
      else => session.play(random_try(town, edit rng))
    }
  }

  step = session.board.work.marks.shown_step(wire_between(town, "C1", "C2"))
  stays = session.board.work.marks.dials.get(at("C1")) == 6 and step != 2
  expect session.hint() == if stays { given } else { none }
  expect session.is_correcting() == (stays and step == -2)
}
