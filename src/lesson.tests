// Scouts whose choice of leaves or plants is biased. Coverage can't always tell that it was.
import random
import ./coverage { Block, block_of }
import ./exercise { Exercise }
import ./layout { Direction, LeafNumber, Plant, all_plants }
import ./plain
import ./tally { Insects }
import ./yard { Yard }

data Habit { favors_infested_plants: Bool, leaves_if_favored: LeafNumber }

// Turns one leaf, and more if it's the kind that she favors.
fn sample_plant(edit scout: Visit, chosen: Exercise, habit: Habit) {
  is_infested = scout.turn_leaf(1).aphids >= chosen.aphids_per_leaf
  if is_infested == habit.favors_infested_plants {
    for number in 2..=habit.leaves_if_favored { _ = scout.turn_leaf(number) }
  }
}

// Samples two plants in each block, along the sixth row and back along the third.
fn biased_visit(chosen: Exercise, yard_number: u32, habit: Habit) -> Visit {
  var scout = Visit.new(chosen.grow(yard_number), 30m)
  scout.walk(:east)
  for (rows, direction) in [(2, Direction.east), (3, Direction.west)] {
    for _ in 0..rows { scout.walk(:north) }
    sample_plant(edit scout, chosen, habit)
    for step in 1..=21 {
      scout.walk(direction)
      if step % 3 == 0 { sample_plant(edit scout, chosen, habit) }
    }
  }

  scout
}

test "a biased sample is never called fair, and she's warned of the habit if it misleads her" (
  chosen: Exercise,
  yard_number: u32,
  favors_infested_plants: Bool,
) {
  // Two leaves of a favored plant keep her sample even, and four seldom do.
  habit = Habit { favors_infested_plants, leaves_if_favored: each(2, 4) }
  var ended = biased_visit(chosen, yard_number, habit)

  // She stops with over three minutes left, or idles until she can't be early.
  stops_at_once = each(true, false)
  while not stops_at_once and ended.has_time_for_leaf() { _ = ended.turn_leaf(1) }
  hidden = chosen.grow(yard_number)
  leaves = ended.sampled_leaves()
  standings = List.filled_by(
    leaves.size,
    at => plain.standing(hidden, leaves[..at + 1], chosen.aphids_per_leaf),
  )
  is_early = stops_at_once and standings.last() != "Enough to decide"

  // After all that idling, she's late if she had ever seen enough.
  has_run_out = not stops_at_once and not standings.has("Enough to decide")

  for decision in Decision.all {
    judged = judge(ended, chosen.threshold(), decision)
    message = of(judged).message
    expect not message.contains("fair")
    if judged.found.coverage.is_good() and judged.found.suggested == decision {
      is_close = is_early or (has_run_out and not judged.is_right())
      expect message.contains("where you chose to sample") == not (judged.is_right() or is_close)
      expect message.contains("too close to call") == is_close
    }
  }
}

fn walk_to(edit scout: Visit, plant: Plant) {
  while scout.position.row != plant.row {
    scout.walk(if scout.position.row < plant.row { :south } else { :north })
  }

  while scout.position.place != plant.place {
    scout.walk(if scout.position.place < plant.place { :east } else { :west })
  }
}

test "if her choice of plants is all that misled her, it isn't put down to luck" (
  chosen: Exercise,
  seed: u32,
  are_hers_infested: Bool,
) {
  // She samples any two inner plants of each block, and just those are unlike the rest.
  var rng = random.new(seed)
  inner = all_plants().filter(plant => not plant.is_beside_fence())
  hers = Block.all.flat_map(block => rng.sample(inner.filter(plant => block_of(plant) == block), 2))
  hidden = Yard.filled_by(leaf => Insects {
    aphids: if hers.has(leaf.plant) == are_hers_infested { 40 } else { 0 },
    ladybugs: 0,
  })

  var scout = Visit.new(hidden, 60m)
  for plant in hers {
    walk_to(edit scout, plant)
    _ = scout.turn_leaf(1)
  }

  // She stops in good time, or late.
  for _ in 0..each(0, 13) { _ = scout.turn_leaf(1) }
  judged = judge(scout, chosen.threshold(), if are_hers_infested { :treat } else { :wait })
  message = of(judged).message
  expect message.contains("where you chose to sample") and not message.contains("luck")
}
