// Plays whole visits from the menu to the review, and compares each screen with the plain rules.
import random
import ./app { App }
import ./exercise { Exercise }
import ./layout { all_plants }
import ./plain { Scout }
import ./screens {
  answers, box_lines, down, draw, enter, escape, pick_keys, plain_lines, press, started, timing_in,
}
import ./terms { statement, terms_of }
import ./yard { Yard }

fn expect_panel(screen: Str, scout: Scout, yard: Yard, limit: Int) {
  lines = plain_lines(screen)
  expect lines[0].contains(" {scout.seconds / 60}:{(scout.seconds % 60).zero_pad(2)} left")
  expect lines[1].ends_with("Row {scout.row + 1}, plant {scout.place + 1}")
  for number in 1..=4 {
    leaf = scout.leaf(number)
    on_leaf = plain.count(yard, [leaf])
    aphids = on_leaf.aphids.with_noun("aphid", "aphids")
    counted = "{aphids}, {on_leaf.ladybugs.with_noun("ladybug", "ladybugs")}"
    expect lines[1 + number].ends_with(
      "[{number}] {if scout.turned.has(leaf) { counted } else { "not turned" }}"
    )
  }

  found = plain.count(yard, scout.turned)
  expect lines[14].ends_with("Notebook: {found.leaves.with_noun("leaf", "leaves")}")
  expect lines[15].ends_with(" {found.average()} aphids a leaf")
  expect lines[16].ends_with(" {found.ladybug_ratio()}")
  expect lines[17].ends_with(plain.margin(scout.turned, limit))
  expect lines[19].starts_with("Time's up") == (scout.seconds < 15)
}

fn expect_map(screen: Str, scout: Scout, yard: Yard, limit: Int) {
  cells = screen.lines().map(line => line.char_list())
  for plant in all_plants() {
    found = plain.count(yard, scout.turned.filter(leaf => leaf.plant == plant))
    mark = if plant == scout.leaf(1).plant {
      "@"
    } else if found.leaves == 0 {
      "♣"
    } else {
      plain.mark(found.aphids, found.leaves, limit)
    }

    expect "{cells[2 * plant.row + 2][2 * plant.place + 2]}" == mark
  }
}

fn expect_review(screen: Str, scout: Scout, yard: Yard, limit: Int, said: Str) {
  lines = plain_lines(screen)
  truth = plain.count_all(yard)
  is_right = truth.answer(limit) == said
  expect lines[1].starts_with("Answer: {if is_right { "right" } else { "wrong" }} You said {said},")
  expect lines[3] == "The yard: {truth.summary()}"
  expect lines[4] == "You found: {plain.count(yard, scout.turned).summary()}"
  expect lines[6].starts_with(
    if plain.is_covered(scout.turned) { "Coverage: good" } else { "Coverage: poor" }
  )
  expect timing_in(lines) == [
    scout.timing(yard, limit),
    "{plain.margin(scout.turned, limit)}. {plain.standing(yard, scout.turned, limit)}.",
  ]
}

// Types each run of keys, and opens and closes the box between them.
fn play(chosen: Exercise, yard_number: u32, runs: [Text], key: Str, said: Str) -> Scout {
  terms = terms_of(chosen)
  yard = chosen.grow(yard_number)
  var state = App.new(yard_number), scout = Scout { seconds: 60 * terms.minutes }
  _ = press(edit state, down.repeat(Int(chosen)) + enter)

  for run in runs {
    for typed in run.chars { scout.press(typed) }
    screen = press(edit state, run)
    expect_panel(screen, scout, yard, terms.aphids)
    expect_map(screen, scout, yard, terms.aphids)

    var undoing = copy state
    expect press(edit undoing, "u").lines()[19] == scout.notice_after_u()

    var found: List<Text> = [
      "You found {plain.count(yard, scout.turned).summary()}.",
      plain.margin(scout.turned, terms.aphids),
    ]
    if chosen == :first_walk {
      standing = plain.standing(yard, scout.turned, terms.aphids)
      expect screen.lines()[18].ends_with(standing)
      found.push(standing)
    }

    expect box_lines(press(edit state, enter))
      == found + statement(terms.aphids) + ["t treat w wait r return Esc keep scouting"]
    expect press(edit state, escape) == screen
  }

  expect_review(press(edit state, enter + key), scout, yard, terms.aphids, said)
  scout
}

// The same steps and plants as `screens.lap`, which only turns first leaves. This uses all four.
const lap_with_other_leaves: Text = "kkl1" + "lll2".repeat(7) + "kkk3" + "hhh4".repeat(7)

// Lists of generated keys are too short to cover the yard or use up the time, so a seed draws them.
test "any visit shows what the plain rules say" (chosen: Exercise, yard_number: u32, seed: u32) {
  set_time_limit(120s)
  var rng = random.new(seed), runs = List<Text>()
  if rng.chance(0.5) { runs.push(lap_with_other_leaves) }
  for _ in 0..rng.below(12) {
    keys = List.filled_by(1 + rng.below(20), _ => "hjkkll  1234xuu".char_list()[rng.below(15)])
    runs.push(keys.map(key => "{key}").join(""))
  }

  (key, said) = answers[rng.below(3)]
  _ = play(chosen, yard_number, runs, key, said)
}

test "in every exercise she can cover the yard, spend her last second and still recommend" {
  (key, said) = each(answers)
  runs: List<Text> = [lap_with_other_leaves, "4".repeat(70), " 1", "lhlh", "kjl1 "]
  scout = play(each(Exercise.all), 3, runs, key, said)
  expect scout.seconds == 0 and plain.is_covered(scout.turned)
}

test "until she turns a leaf, no screen says what she found" (
  chosen: Exercise,
  yard_number: u32,
  choices: List<u8>,
  answer: u8,
) {
  var state = started(yard_number, chosen)
  walk = pick_keys(choices, ["h", "j", "k", "l", "u"], 20).join("")
  notebook = plain_lines(press(edit state, walk))
  expect notebook[15].ends_with(" - aphids a leaf") and notebook[16].ends_with(" - ladybugs")
  expect box_lines(press(edit state, enter))[0] == "You found nothing, since no leaf was turned."

  findings = plain_lines(press(edit state, answers[answer % 3].0))
  expect findings[4] == "You found: nothing, since no leaf was turned"
  true_map = plain_lines(press(edit state, "\t"))
  expect true_map[9].ends_with(" - aphids a leaf") and true_map[10].ends_with(" - ladybugs")
}

// Up to three moves from where she stands, and then a u for each one that wasn't refused.
fn slip(edit rng: random.Rng, take scout: Scout) -> Text {
  var moves = "", steps = 0
  for _ in 0..rng.below(4) {
    key = "hjkl".char_list()[rng.below(4)]
    seconds = scout.seconds
    scout.press(key)
    moves.push_char(key)
    if scout.seconds < seconds { steps += 1 }
  }

  moves + "u".repeat(steps)
}

test "a visit whose slips are all taken back has the review of one without them" (
  chosen: Exercise,
  yard_number: u32,
  seed: u32,
) {
  set_time_limit(120s)
  var rng = random.new(seed), walk = lap_with_other_leaves
  for _ in 0..rng.below(80) { walk.push_char("hjkl 1".char_list()[rng.below(6)]) }

  var scout = Scout { seconds: 60 * terms_of(chosen).minutes }, with_slips = ""
  for key in walk.chars {
    scout.press(key)
    with_slips.add("{key}{slip(edit rng, scout)}")
  }

  var steady = started(yard_number, chosen), slipping = started(yard_number, chosen)
  expect draw(edit slipping, "{with_slips}{enter}w").runs()
    == draw(edit steady, "{walk}{enter}w").runs()
  expect draw(edit slipping, "\t").runs() == draw(edit steady, "\t").runs()
}
