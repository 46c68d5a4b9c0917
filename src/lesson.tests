// A test for each lesson as the review shows it, and then scouts whose habits can't be detected.
import random
import ./app { App }
import ./coverage { Block, block_of }
import ./exercise { Exercise }
import ./layout { Direction, LeafNumber, Plant, all_plants }
import ./plain
import ./screens {
  app_in, app_with, bunched_walk, chasing_walk, findings_after, lap, lopsided_walk, started,
  timing_in,
}
import ./tally { Insects }
import ./yard { Yard }

// These are written out, and not read from `Lesson`, so that a slip in either place shows.
const well_done = "That's good scouting: you covered the yard, and followed your sample."
const too_long = "You were right, but you went on too long. Stop once you've seen enough."
const right_anyway = "You were right, though your sample pointed the other way."
const misled = "Your sample misled you. That can be chance, or where you chose to sample."
const too_close = "Your sample was too close to call. Use your time to sample more plants."
const ran_short = "Your time ran short, and your sample was still too close to call."
const lucky = "You were right, but don't count on it. Spread your sample evenly next time."
const poor_sample = "Your sample didn't stand for the yard. Spread it evenly through every block."
const misread = "Your own sample pointed to the right answer. Check it against the threshold."
const both_wrong = "Your sample pointed the wrong way, and your answer didn't follow it either."
const guessed = "You turned no leaf, so your answer was a guess. Sample the yard next time."

// The lesson, which stands by itself above the table of the review's findings.
fn lesson_in(lines: [Text]) -> Text {
  header = lines.find_where(line => line.starts_with("Route")) else panic("it has no table")
  expect lines[header - 3] == "" and lines[header - 1] == ""
  lines[header - 2]
}

// `found` has the review's words for her answer, her coverage and her timing, in that order.
fn expect_lesson(expected: Str, take state: App, walk: Str, key: Str, found: (Str, Str, Str)) {
  lines = findings_after(state, walk, key)
  expect lines[1].starts_with("Answer: {found.0}")
  expect lines[6].starts_with("Coverage: {found.1}")
  expect timing_in(lines)[0].starts_with("Timing: {found.2}")
  expect lesson_in(lines) == expected
}

// The lap, and then this many more looks at its last leaf, which only spend time.
fn idle_lap(second_looks: Size) -> Text { lap + "1".repeat(second_looks) }

// The lap, with these leaves from each of its four plants in the two western blocks.
fn lap_favoring_west(leaves: Str) -> Text {
  "kkl{leaves}lll{leaves}{"lll1".repeat(6)}kkk1{"hhh1".repeat(5)}hhh{leaves}hhh{leaves}"
}

// Only the two western blocks have aphids, so the yard can wait if they have under 32 a leaf.
fn infested_west(aphids: u16) -> App {
  app_in(Yard.filled_by(leaf => Insects {
    aphids: if leaf.plant.place < 6 { aphids } else { 0 },
    ladybugs: 0,
  }))
}

// The yard needs treating, but its first leaves say to wait.
fn clean_first_leaves() -> App {
  app_in(Yard.filled_by(leaf => Insects {
    aphids: if leaf.number == 1 { 0 } else { 20 },
    ladybugs: 0,
  }))
}

test "well_done: she covers the yard, is led to the right answer, and isn't early or late" {
  expect_lesson(well_done, app_with(20, 0), lap, "t", ("right", "good", "good"))
  expect_lesson(well_done, started(0), idle_lap(12), "w", ("right", "good", "good"))
  expect_lesson(well_done, started(25, :rain_coming), lap, "w", ("right", "good", "ran out"))
  expect_lesson(well_done, started(5), idle_lap(28), "t", ("right", "good", "ran out"))

  longer_lap = lap + "kl1lll1lll1lll1lll1lll1"
  expect_lesson(well_done, started(56), longer_lap, "w", ("right", "good", "good"))
}

test "too_long: she covers the yard and is led to the right answer, but is late" {
  expect_lesson(too_long, started(0), idle_lap(12) + "l", "w", ("right", "good", "late"))
  expect_lesson(too_long, started(0), idle_lap(13), "w", ("right", "good", "late"))
  expect_lesson(too_long, started(0), idle_lap(39), "w", ("right", "good", "late"))
}

test "right_anyway: she covers the yard, and is right against her sample" {
  expect_lesson(right_anyway, clean_first_leaves(), lap, "t", ("right", "good", "good"))
  expect_lesson(right_anyway, started(56), lap, "w", ("right", "good", "early"))
  expect_lesson(right_anyway, started(56), idle_lap(28), "w", ("right", "good", "ran out"))
}

test "misled: she covers the yard and sees enough, but is led to a wrong answer" {
  expect_lesson(misled, clean_first_leaves(), lap, "w", ("wrong", "good", "good"))
  expect_lesson(misled, started(53, :close_call), lap, "r", ("wrong", "good", "good"))
  expect_lesson(misled, started(53, :close_call), idle_lap(13), "r", ("wrong", "good", "late"))
  expect_lesson(misled, started(0, :hot_spots), bunched_walk, "w", ("wrong", "good", "good"))

  // A mild bias passes as good coverage, and gives her 12.0 aphids a leaf.
  expect_lesson(misled, infested_west(30), lap_favoring_west("12"), "t", ("wrong", "good", "good"))
}

test "too_close: she covers the yard and follows her sample, right or wrong, but is early" {
  expect_lesson(too_close, started(5), lap, "t", ("right", "good", "early"))
  expect_lesson(too_close, started(56), lap, "t", ("wrong", "good", "early"))
  expect_lesson(too_close, started(56), idle_lap(27), "t", ("wrong", "good", "early"))

  // This passes as good coverage, and gives her 8.0 aphids a leaf.
  mild_bias = lap_favoring_west("12")
  expect_lesson(too_close, infested_west(20), mild_bias, "t", ("wrong", "good", "early"))
}

test "ran_short: she covers the yard, runs out of time, and is led to a wrong answer" {
  expect_lesson(ran_short, started(56), idle_lap(28), "t", ("wrong", "good", "ran out"))
}

test "lucky: she's right with poor coverage, wherever her sample pointed" {
  found = ("right", "poor", "early")
  expect_lesson(lucky, app_with(20, 0), "1", "t", found)
  expect_lesson(lucky, clean_first_leaves(), "1", "t", found)
  expect_lesson(lucky, app_with(9, 0), "1l1", "t", found)
  expect_lesson(lucky, started(5), lopsided_walk, "t", found)
  expect_lesson(lucky, started(0), lap + "234", "w", found)
}

test "poor_sample: she's wrong with poor coverage, and so is her sample" {
  found = ("wrong", "poor", "early")
  expect_lesson(poor_sample, clean_first_leaves(), "1", "w", found)
  expect_lesson(poor_sample, started(7), "1", "w", found)
  expect_lesson(poor_sample, started(5), "1234", "w", found)

  // These two linger at the worst plants.
  expect_lesson(poor_sample, infested_west(20), lap_favoring_west("1234"), "t", found)
  expect_lesson(poor_sample, started(33), chasing_walk, "t", found)
}

test "misread: she's wrong though her sample was right, whatever her coverage and timing" {
  expect_lesson(misread, app_with(20, 0), lap, "w", ("wrong", "good", "good"))
  expect_lesson(misread, app_with(20, 0), "1", "w", ("wrong", "poor", "early"))
  expect_lesson(misread, started(5), lap, "w", ("wrong", "good", "early"))
  expect_lesson(misread, started(0), idle_lap(13), "t", ("wrong", "good", "late"))
}

test "both_wrong: she covers the yard, and she and her sample give different wrong answers" {
  expect_lesson(both_wrong, clean_first_leaves(), lap, "r", ("wrong", "good", "good"))
  expect_lesson(both_wrong, started(56), lap, "r", ("wrong", "good", "early"))
  expect_lesson(both_wrong, started(53, :close_call), lap, "t", ("wrong", "good", "good"))
  expect_lesson(both_wrong, started(53, :close_call), idle_lap(13), "t", ("wrong", "good", "late"))
}

test "guessed: she turns no leaf, whether she's right or wrong" {
  expect_lesson(guessed, started(7), "", "r", ("right", "poor", "early"))
  expect_lesson(guessed, started(7), "", "w", ("wrong", "poor", "early"))
  expect_lesson(guessed, started(7), "ll", "t", ("wrong", "poor", "early"))
}

// Timing can't tell that she idled, and coverage can't always tell that her choices were biased.

test "idling until she's late earns a kinder lesson, if she had once seen enough" {
  (second_looks, timing_found, expected) = each(
    (11, "Timing: early You hadn't seen enough, and stopped with 13:45 left.", too_close),
    (12, "Timing: late You had seen enough at leaf 16, and went on for 3:15.", misled),
  )
  lines = findings_after(started(76, :close_call), lap + "2" + "1".repeat(second_looks), "t")
  expect lines[1].starts_with("Answer: wrong") and lines[7] == timing_found
  expect lines[8].ends_with("Aphids too close to call.")
  expect lesson_in(lines) == expected
}

data Habit { favors_infested_plants: Bool, leaves_if_favored: LeafNumber }

// Turns one leaf, and more if it's the kind that she favors.
fn sample_plant(edit scout: Visit, chosen: Exercise, habit: Habit) {
  is_infested = scout.turn_leaf(1).sample.insects.aphids >= chosen.aphids_per_leaf
  if is_infested == habit.favors_infested_plants {
    for number in 2..=habit.leaves_if_favored { _ = scout.turn_leaf(number) }
  }
}

// Samples two plants in each block, along the sixth row and back along the third.
fn biased_visit(chosen: Exercise, yard_number: u32, habit: Habit) -> Visit {
  var scout = Visit.new(chosen.grow(yard_number), 30m)
  scout.walk(:east)
  for (rows, direction) in [(2, Direction.east), (3, Direction.west)] {
    for _ in 0..rows { scout.walk(:north) }
    sample_plant(edit scout, chosen, habit)
    for step in 1..=21 {
      scout.walk(direction)
      if step % 3 == 0 { sample_plant(edit scout, chosen, habit) }
    }
  }

  scout
}

test "if her choice of leaves misleads her, she's warned of it or told that it was too close" (
  chosen: Exercise,
  yard_number: u32,
  favors_infested_plants: Bool,
) {
  // Two leaves of a favored plant keep her sample even, and four seldom do.
  habit = Habit { favors_infested_plants, leaves_if_favored: each(2, 4) }
  var ended = biased_visit(chosen, yard_number, habit)

  // She stops with over three minutes left, or idles until she can't be early.
  stops_at_once = each(true, false)
  while not stops_at_once and ended.has_time_for_leaf() { _ = ended.turn_leaf(1) }
  hidden = chosen.grow(yard_number)
  leaves = ended.sampled_leaves()
  standings = List.filled_by(
    leaves.size,
    at => plain.standing(hidden, leaves[..at + 1], chosen.aphids_per_leaf),
  )
  is_early = stops_at_once and standings.last() != "Enough to decide"

  // After all that idling, she's late if she had ever seen enough.
  has_run_out = not stops_at_once and not standings.has("Enough to decide")

  for decision in Decision.all {
    judged = judge(ended, chosen.threshold(), decision)
    message = of(judged).message
    expect not message.contains("fair")
    if judged.found.coverage.is_good() and judged.found.suggested == decision {
      is_close = is_early or (has_run_out and not judged.is_right())
      expect message.contains("where you chose to sample") == not (judged.is_right() or is_close)
      expect message.contains("too close to call") == is_close
    }
  }
}

fn walk_to(edit scout: Visit, plant: Plant) {
  while scout.position.row != plant.row {
    scout.walk(if scout.position.row < plant.row { :south } else { :north })
  }

  while scout.position.place != plant.place {
    scout.walk(if scout.position.place < plant.place { :east } else { :west })
  }
}

test "if her choice of plants is all that misled her, she's warned of where she chose to sample" (
  chosen: Exercise,
  seed: u32,
  are_hers_infested: Bool,
) {
  // She samples any two inner plants of each block, and just those are unlike the rest.
  var rng = random.new(seed)
  inner = all_plants().filter(plant => not plant.is_beside_fence())
  hers = Block.all.flat_map(block => rng.sample(inner.filter(plant => block_of(plant) == block), 2))
  hidden = Yard.filled_by(leaf => Insects {
    aphids: if hers.has(leaf.plant) == are_hers_infested { 40 } else { 0 },
    ladybugs: 0,
  })

  var scout = Visit.new(hidden, 60m)
  for plant in hers {
    walk_to(edit scout, plant)
    _ = scout.turn_leaf(1)
  }

  // She stops in good time, or late.
  for _ in 0..each(0, 13) { _ = scout.turn_leaf(1) }
  judged = judge(scout, chosen.threshold(), if are_hers_infested { :treat } else { :wait })
  message = of(judged).message
  expect message.contains("where you chose to sample") and not message.contains("luck")
}
