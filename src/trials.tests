import ./layout { all_leaves }
import ./patterns { Pattern }

fn score(chosen: Exercise, pattern: Pattern) -> Size {
  leaves = pattern.walk(chosen.grow(1), chosen.allowance).sampled_leaves()
  times_right(leaves, trial_yards(chosen), chosen.threshold())
}

test "every leaf is always right, and no leaf never is" {
  yards = trial_yards(:hot_spots)
  expect times_right(all_leaves(), yards, Exercise.hot_spots.threshold()) == 100
  expect times_right([], yards, Exercise.hot_spots.threshold()) == 0
}

test "each exercise teaches its lesson: covering the yard usually works, and the gate doesn't" {
  chosen = each(Exercise.all)
  expect score(chosen, each(Pattern.two_rows, Pattern.zigzag)) >= 80
  expect score(chosen, :by_the_gate) <= 45
}

test "walking the fence is less reliable than covering the yard" {
  chosen = each(Exercise.all)
  expect score(chosen, :fence_line) + 10 <= score(chosen, each(Pattern.two_rows, Pattern.zigzag))
}

// These were recorded before "Close call" was added. A class relies on them to compare its walks.
test "the first four exercises keep their yards, their patterns and their reliability" {
  (chosen, insects, walks, scores): (Exercise, Int, Int, List<Size>) = each(
    (:first_walk, 693592537, 899980633, [0, 70, 69, 95, 89]),
    (:before_bloom, 31456779, 524168212, [30, 63, 81, 98, 95]),
    (:hot_spots, 175448378, 524168212, [24, 60, 81, 95, 98]),
    (:rain_coming, 935494664, 463568541, [31, 63, 82, 97, 92]),
  )
  yards = List.filled_by(20, number => chosen.grow(number))
  counts = yards.flat_map(yard => yard.counts.map(leaf => 1000 * Int(leaf.aphids) + leaf.ladybugs))
  stops = Pattern.all.flat_map(pattern => {
    walked = pattern.walk(yards[0], chosen.allowance)
    walked.route.map(plant => 24 * plant.row + plant.place)
      + walked.sampled_leaves().map(leaf => Int(leaf.index()))
  })

  expect checksum(counts) == insects and checksum(stops) == walks
  expect Pattern.all.map(pattern => score(chosen, pattern)) == scores
}

fn checksum(numbers: [Int]) -> Int {
  var sum = 0
  for number in numbers { sum = (31 * sum + number) % 1_000_000_007 }
  sum
}
