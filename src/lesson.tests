// Scouts who choose their leaves by what they see. Coverage can't tell that they did.
import ./exercise { Exercise }
import ./layout { Direction }
import ./verdict { judge }
import ./visit { Visit }
import ./threshold { Decision }

type Habit = favors_infested_plants | favors_clean_plants

// Turns one leaf, and the other three too if it's the kind that she favors.
fn sample_plant(edit scout: Visit, chosen: Exercise, habit: Habit) {
  is_infested = scout.turn_leaf(1).aphids >= chosen.aphids_per_leaf
  if is_infested == (habit == :favors_infested_plants) {
    for number in 2..=4 { _ = scout.turn_leaf(number) }
  }
}

// Samples two plants in each block, along the sixth row and back along the third.
fn biased_visit(chosen: Exercise, yard_number: u32, habit: Habit) -> Visit {
  var scout = Visit.new(chosen.grow(yard_number), 30m)
  scout.walk(:east)
  for (rows, direction) in [(2, Direction.east), (3, Direction.west)] {
    for _ in 0..rows { scout.walk(:north) }
    sample_plant(edit scout, chosen, habit)
    for step in 1..=21 {
      scout.walk(direction)
      if step % 3 == 0 { sample_plant(edit scout, chosen, habit) }
    }
  }

  scout
}

test "a biased sample is never called fair, and she's warned of the habit if it misleads her" (
  chosen: Exercise,
  yard_number: u32,
  habit: Habit,
) {
  ended = biased_visit(chosen, yard_number, habit)
  for decision in Decision.all {
    judged = judge(ended, chosen.threshold(), decision)
    message = of(judged).message
    expect not message.contains("fair")
    if judged.found.coverage.is_good() and judged.found.suggested == decision {
      expect message.contains("you favored some plants") == not judged.is_right()
    }
  }
}
