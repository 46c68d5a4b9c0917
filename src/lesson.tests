// Scouts who choose their leaves by what they see. Coverage can't always tell that they did.
import ./exercise { Exercise }
import ./layout { Direction, LeafNumber }
import ./plain

data Habit { favors_infested_plants: Bool, leaves_if_favored: LeafNumber }

// Turns one leaf, and more if it's the kind that she favors.
fn sample_plant(edit scout: Visit, chosen: Exercise, habit: Habit) {
  is_infested = scout.turn_leaf(1).aphids >= chosen.aphids_per_leaf
  if is_infested == habit.favors_infested_plants {
    for number in 2..=habit.leaves_if_favored { _ = scout.turn_leaf(number) }
  }
}

// Samples two plants in each block, along the sixth row and back along the third.
fn biased_visit(chosen: Exercise, yard_number: u32, habit: Habit) -> Visit {
  var scout = Visit.new(chosen.grow(yard_number), 30m)
  scout.walk(:east)
  for (rows, direction) in [(2, Direction.east), (3, Direction.west)] {
    for _ in 0..rows { scout.walk(:north) }
    sample_plant(edit scout, chosen, habit)
    for step in 1..=21 {
      scout.walk(direction)
      if step % 3 == 0 { sample_plant(edit scout, chosen, habit) }
    }
  }

  scout
}

test "a biased sample is never called fair, and she's warned of the habit if it misleads her" (
  chosen: Exercise,
  yard_number: u32,
  favors_infested_plants: Bool,
) {
  // Two leaves of a favored plant keep her sample even, and four seldom do.
  habit = Habit { favors_infested_plants, leaves_if_favored: each(2, 4) }
  var ended = biased_visit(chosen, yard_number, habit)

  // She stops with over three minutes left, or idles until she can't be early.
  stops_at_once = each(true, false)
  while not stops_at_once and ended.has_time_for_leaf() { _ = ended.turn_leaf(1) }
  standing =
    plain.standing(chosen.grow(yard_number), ended.sampled_leaves(), chosen.aphids_per_leaf)
  is_early = stops_at_once and standing != "Enough to decide"

  for decision in Decision.all {
    judged = judge(ended, chosen.threshold(), decision)
    message = of(judged).message
    expect not message.contains("fair")
    if judged.found.coverage.is_good() and judged.found.suggested == decision {
      expect message.contains("you favored some plants") == not (judged.is_right() or is_early)
      expect message.contains("too close to call") == is_early
    }
  }
}
