import ./coverage
import ./exercise { Exercise }
import ./plain

test "a straight line ends where it should, with no step to spare" (from: Plant, to: Plant) {
  var reached = from
  steps = straight_line(from, to)
  for step in steps {
    reached = reached.neighbor(step) else panic("it left the yard")
  }

  expect reached == to
  expect steps.size == (to.row - from.row).abs() + (to.place - from.place).abs()
}

test "each pattern uses its time, and pays what she would for its steps and leaves" {
  chosen = each(Exercise.all)
  walked = each(Pattern.all).walk(chosen.grow(1), chosen.allowance)
  var seconds = 15 * walked.samples.size
  for step in 1..walked.route.size {
    seconds += if walked.route[step].row == walked.route[step - 1].row { 5 } else { 8 }
  }

  expect chosen.allowance.seconds() - 15 < seconds <= chosen.allowance.seconds()
}

test "in every exercise, only the two rows and the zigzag cover the yard" {
  chosen = each(Exercise.all)
  pattern = each(Pattern.all)
  walked = pattern.walk(chosen.grow(1), chosen.allowance)
  expect coverage.measure(walked.sampled_leaves()).is_good() == (pattern is :two_rows | :zigzag)
}

test "with rain coming, the two rows are just on the limit for an even sample" {
  chosen = Exercise.rain_coming
  leaves = Pattern.two_rows.walk(chosen.grow(5), chosen.allowance).sampled_leaves()
  expect leaves.count(leaf => coverage.block_of(leaf.plant) == :e) == 4
  expect leaves.count(leaf => coverage.block_of(leaf.plant) == :a) == 2
}

test "a pattern stops where its time runs out" {
  expect Pattern.zigzag.walk(Exercise.first_walk.grow(1), 0s).route == [gate]
}

test "in a close call, the two rows turn 83 leaves and the zigzag 77" {
  (pattern, leaves) = each((Pattern.two_rows, 83), (Pattern.zigzag, 77))
  chosen = Exercise.close_call
  expect pattern.walk(chosen.grow(0), chosen.allowance).samples.size == leaves
}

// The pattern's average over these yards, as a percentage of their true average.
fn percent_counted(pattern: Pattern, chosen: Exercise, yards: [Yard]) -> Int {
  leaves = pattern.walk(yards[0], chosen.allowance).sampled_leaves()
  found = yards.sum(grown => plain.count(grown, leaves).aphids)
  truth = yards.sum(grown => plain.count_all(grown).aphids)
  100 * found * 768 / (truth * leaves.size)
}

test "the fence has too few aphids, the two rows about a fifth too many, and the zigzag a tenth" {
  chosen = each(Exercise.all)
  yards = List.filled_by(1000, number => chosen.grow(number))
  expect percent_counted(:fence_line, chosen, yards) < 80
  expect 115 <= percent_counted(:two_rows, chosen, yards) < 125
  expect 105 <= percent_counted(:zigzag, chosen, yards) < 115
}
