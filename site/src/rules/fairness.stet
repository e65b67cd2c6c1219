// What a player can count on in every town that's handed out. Nothing here runs.
import ./grid { Junction }
import ./phase { Position, full_turn }
import ./solver { has_one_answer }
import ./town {
  Dials, Town, Wire, every_junction_is_wired, steps_lead_to_the_last_dial, total_steps,
}

pub spec fn is_fair(town: Town) -> Bool {
  town.is_well_laid_out()
    and has_one_answer(town)
    and clues_fix_every_dial(town)
    and shows_a_turn(town)
}

// Whether just one setting of all the town's dials matches what's drawn on its map.
spec fn clues_fix_every_dial(town: Town) -> Bool {
  any answer: Dials {
    match_the_clues(answer, town) and every other: Dials {
      if match_the_clues(other, town) { set_every_dial_alike(answer, other, town) }
    }
  }
}

spec fn set_every_dial_alike(a: Dials, b: Dials, town: Town) -> Bool {
  every junction: Junction {
    if town.has(junction) { a.has(junction) and a.get(junction) == b.get(junction) }
  }
}

// The clues are the known generator, the meters and the blocks' numbers.
spec fn match_the_clues(dials: Dials, town: Town) -> Bool {
  dials.get(town.known) == town.known_position
    and (every wire in town.wires { wire.fits(dials) })
    and every block in town.blocks {
      if block.turns is some(turns) { total_steps(block.wires, dials) == 12 * turns }
    }
}

spec fn shows_a_turn(town: Town) -> Bool {
  any block in town.blocks { block.turns is some(turns) and turns != 0 }
}

pub proof fn one_answer_is_fair(town: Town) {
  require town.is_well_laid_out() and has_one_answer(town) and town.has_few_zeros()
  claim is_fair(town)

  prove every dials: Dials { town.is_solved_by(dials) == match_the_clues(dials, town) } by {
    lights_ask_only_for_the_clues(town, dials)
  }

  prove every junction: Junction {
    if town.has(junction) {
      any wire in town.wires { wire.touches(junction) }
    }
  } by {
    every_junction_is_wired(town, junction)
  }

  prove clues_fix_every_dial(town)

  // There's at least one wire, so with few zeros there's one that has a gap.
  every_junction_is_wired(town, town.known)
  one_answer_needs_a_turn(town)
}

// The lights come on exactly when the clues are matched, so a town has no hidden rule.
pub proof fn lights_ask_only_for_the_clues(town: Town, dials: Dials) {
  require town.is_well_laid_out()
  claim town.is_solved_by(dials) == match_the_clues(dials, town)

  if match_the_clues(dials, town) {
    prove every block in town.blocks { block.fits(dials) } by {
      prove every wire in block.wires { wire.fits(dials) }
      if dials.get(block.wires[0].from) is some(first) {
        steps_lead_to_the_last_dial(block.wires, dials, first, first)
      }
    }
  }
}

// With no turn shown, the answer's mirror image would be a second answer.
proof fn one_answer_needs_a_turn(town: Town) {
  require has_one_answer(town) and any wire in town.wires { wire.gap != 0 }
  claim shows_a_turn(town)

  if not shows_a_turn(town) {
    prove every answer: Dials {
      if town.is_solved_by(answer) { has_a_rival(answer, town) }
    } by {
      mirror_image_is_a_rival(answer, town)
    }
  }
}

spec fn has_a_rival(answer: Dials, town: Town) -> Bool {
  any rival: Dials {
    town.is_solved_by(rival)
      and any wire in town.wires { wire.step_in(rival) != wire.step_in(answer) }
  }
}

proof fn mirror_image_is_a_rival(answer: Dials, town: Town) {
  require town.is_solved_by(answer) and not shows_a_turn(town)
  require any wire in town.wires { wire.gap != 0 }
  claim has_a_rival(answer, town)

  image = mirrored(answer, town.known_position)
  prove every wire: Wire { is_mirrored(wire, answer, image) }
  prove every block in town.blocks { block.fits(image) } by {
    totals_are_opposite(block.wires, answer, image)
  }

  prove town.is_solved_by(image)
}

spec fn is_mirrored(wire: Wire, dials: Dials, image: Dials) -> Bool {
  if wire.fits(dials) {
    wire.fits(image) and wire.step_in(image) == -wire.step_in(dials)
  }
}

proof fn totals_are_opposite(wires: [Wire], dials: Dials, image: Dials) {
  require every wire in wires { wire.step_in(image) == -wire.step_in(dials) }
  claim total_steps(wires, image) == -total_steps(wires, dials)
}

fn mirrored(take dials: Dials, axis: Position) -> Dials {
  claim every junction: Junction {
    result.get(junction) == (old dials).get(junction).map(position => reflected(position, axis))
  }

  for _, edit position in dials { position = reflected(position, axis) }
  dials
}

fn reflected(position: Position, axis: Position) -> Position {
  (2 * axis - position + full_turn) % full_turn
}
