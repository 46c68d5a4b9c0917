import ./layout { all_leaves }
import ./patterns { Pattern }

fn score(chosen: Exercise, pattern: Pattern) -> Size {
  leaves = pattern.walk(chosen.grow(1), chosen.allowance).sampled_leaves()
  times_right(leaves, trial_yards(chosen), chosen.threshold())
}

test "every leaf is always right, and no leaf never is" {
  yards = trial_yards(:hot_spots)
  expect times_right(all_leaves(), yards, Exercise.hot_spots.threshold()) == 100
  expect times_right([], yards, Exercise.hot_spots.threshold()) == 0
}

test "each exercise teaches its lesson: covering the yard usually works, and the gate doesn't" {
  chosen = each(Exercise.all)
  expect score(chosen, each(Pattern.two_rows, Pattern.zigzag)) >= 80
  expect score(chosen, :by_the_gate) <= 45
}

test "walking the fence is less reliable than covering the yard" {
  chosen = each(Exercise.all)
  expect score(chosen, :fence_line) + 10 <= score(chosen, each(Pattern.two_rows, Pattern.zigzag))
}
