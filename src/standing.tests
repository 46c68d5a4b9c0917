import ./exercise { Exercise }
import ./screens { app_with, enter, lap, press, started }

fn standings_on(screen: Str) -> List<Standing> {
  Standing.all.filter(listed => screen.contains(listed.title))
}

// After this walk in "First walk", the yard, the box and the review all show these.
fn expect_standing(yard_number: u32, walk: Str, figures: [Str], expected: Standing) {
  var state = started(yard_number)
  for keys in [walk, enter, "t"] {
    screen = press(edit state, keys)
    expect standings_on(screen) == [expected]
    for figure in figures { expect screen.contains(figure) }
  }
}

test "she isn't covered until the lap's last leaf, and more leaves can undo that" {
  expect_standing(5, "", ["No margin yet"], :not_covered)
  expect_standing(0, lap.trim_suffix("1"), ["Margin 2.1,"], :not_covered)
  expect_standing(0, lap, ["Margin 2.0,"], :enough)
  expect_standing(0, lap + "234", ["Margin 2.0,"], :not_covered)
}

test "more plants settle an average that's right on the threshold" {
  expect_standing(56, lap, ["8.0 aphids", "Margin 2.0, from 16 plants"], :aphids_close)
  longer = lap + "kl1lll1lll1lll1lll1lll1"
  expect_standing(56, longer, ["6.1 aphids", "Margin 1.8, from 22 plants"], :enough)

  var state = started(56)
  for key in longer.trim_suffix("1").chars {
    expect not press(edit state, "{key}").contains("Enough to decide")
  }
}

test "a margin that just reaches the threshold is too close from below, but not from above" {
  expect_standing(134, lap, ["6.0 aphids", "Margin 2.0,"], :aphids_close)
  expect_standing(173, lap, ["5.9 aphids", "Margin 2.0,"], :enough)
  expect_standing(29, lap + "kl1lll1", ["9.9 aphids", "Margin 1.9,"], :enough)
  expect_standing(154, lap + "kl1lll1", ["9.8 aphids", "Margin 1.9,"], :aphids_close)
}

test "ladybugs are too close to call from 1 per 16 aphids to 1 per 25" {
  expect_standing(5, lap, ["12.3 aphids", "1 ladybug per 25 "], :ladybugs_close)
  expect_standing(5, lap + "kl1", ["1 ladybug per 26 "], :enough)
  expect_standing(24, lap, ["1 ladybug per 16 "], :ladybugs_close)
  expect_standing(24, lap + "kl1lll1", ["1 ladybug per 15 "], :enough)
}

test "ladybugs don't matter under the threshold" {
  figures = ["6.0 aphids", "Margin 1.9,", "1 ladybug per 23 "]
  expect_standing(117, lap + "kl1lll1lll1", figures, :enough)
}

test "no ladybugs are plainly too few, and no aphids are plainly under the threshold" {
  var state = app_with(each(u16(0), u16(20)), 0)
  expect standings_on(press(edit state, lap)) == [:enough]
}

test "in the other exercises, only the review gives her standing" {
  var state = started(5, each(Exercise.all[1..]))
  for keys in ["", lap, enter] { expect standings_on(press(edit state, keys)).is_empty() }
  expect standings_on(press(edit state, "r")).size == 1
}
