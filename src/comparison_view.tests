import ./exercise { Exercise }
import ./layout { Plant }
import ./plain
import ./screens { app_in, app_with, enter, plain_lines, press, started }
import ./survey { Survey }
import ./tally { Insects }
import ./terms { terms_of }
import ./yard { Yard }

test "the patterns walk her yard, and are set beside her walk and the truth" {
  var state = app_in(Yard.filled_by(leaf => Insects {
    aphids: if leaf.plant.place < 6 { 0 } else { 16 },
    ladybugs: 0,
  }))

  lines = plain_lines(press(edit state, "1l1{enter}w"))
  expect lines.any(line => line.starts_with("The truth 768 12.0 ■■■■■■│■■■ Treat"))
  expect lines.any(line => line.starts_with("Your walk 2 0.0 │ ✗ Wait ✗ poor"))
  expect lines.any(line => line.starts_with("By the gate 65 0.0 │ ✗ Wait ✗ poor"))
  expect lines.any(line => line.starts_with("Diagonal 60 ") and line.contains("✓ Treat ✗ poor"))
  expect lines.any(line => line.starts_with("Zigzag (W) 49 ") and line.contains("✓ Treat ✓ good"))
}

test "an empty sample points to nothing, and is never right" {
  var state = app_with(9, 0)
  expect press(edit state, "1l1{enter}wn{enter}w").contains("✗ nothing  ✗ poor        0 of 100")
}

const titles = ["Your walk", "By the gate", "Fence line", "Diagonal", "Two rows", "Zigzag (W)"]

// Plays yard 7, and returns the review and the six rows of walks in its table.
fn reviewed(chosen: Exercise, keys: Str) -> (Review, List<Text>) {
  var state = started(7, chosen)
  screen = press(edit state, "{keys}{enter}w")
  :reviewing(shown) = state.screen else panic("she has recommended")
  lines = plain_lines(screen)
  first = lines.find_where(line => line.starts_with("Your walk")) else panic("it has no table")
  (shown, copy lines[first..first + titles.size])
}

fn tick(is_good: Bool) -> Str {
  if is_good { "✓" } else { "✗" }
}

test "each row's figures come from her yard, and its reliability from yards of her exercise" {
  chosen = each(Exercise.all)
  limit = terms_of(chosen).aphids
  (shown, rows) = reviewed(chosen, "kk1lll2kkk3" + "lll1".repeat(6))
  yard = chosen.grow(7)
  needed = plain.count_all(yard).answer(limit)
  others = List.filled_by(100, trial => chosen.grow(trial - 100))

  for at, row in rows {
    leaves = shown.walks[at].survey.leaves
    found = plain.count(yard, leaves)
    answer = found.answer(limit)
    coverage = if plain.is_covered(leaves) { "✓ good" } else { "✗ poor" }
    reliability = others.count(
      other => plain.count(other, leaves).answer(limit) == plain.count_all(other).answer(limit)
    )

    expect row.starts_with("{titles[at]} {leaves.size} {found.average()} ")
    expect row.ends_with(" {tick(answer == needed)} {answer} {coverage} {reliability} of 100")
  }
}

fn key_between(from: Plant, to: Plant) -> Str {
  match (to.row - from.row, to.place - from.place) {
    (-1, 0) => "k"
    (1, 0) => "j"
    (0, -1) => "h"
    (0, 1) => "l"
    else => panic("the route jumps")
  }
}

// The keys with which she would take the same steps, and turn the same leaves.
fn keys_to_copy(walk: Survey) -> Text {
  var keys = "", turned = 0
  for stop, plant in walk.route {
    if stop > 0 { keys.add(key_between(walk.route[stop - 1], plant)) }
    while walk.leaves.get(turned) is some(leaf) and leaf.plant == plant {
      keys.add("{leaf.number}")
      turned += 1
    }
  }

  keys
}

test "she can copy any pattern in her own time and get its row, with no time for another leaf" {
  chosen = each(Exercise.all)
  (before, _) = reviewed(chosen, "")
  for at in 1..titles.size {
    keys = keys_to_copy(before.walks[at].survey)
    (after, rows) = reviewed(chosen, keys)
    expect after.walks[0].survey == before.walks[at].survey
    expect rows[0].trim_prefix(titles[0]) == rows[at].trim_prefix(titles[at])

    // The patterns start with her whole allowance, however much of it she has spent.
    expect after.walks[1..] == before.walks[1..]

    var state = started(7, chosen)
    expect press(edit state, keys).contains("Time's up")
  }
}
