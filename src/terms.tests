// Each exercise is played by its own terms on every screen. They're written out here, and not read
// from the exercise, so that a slip in either place shows.
import ./app { App }
import ./exercise { Exercise }
import ./screens { answers, app_in, box_lines, down, enter, plain_lines, press }
import ./tally { Insects }
import ./yard { Yard }

pub data Terms { title: Text, minutes: Int, aphids: Int }

pub table terms_of(chosen: Exercise) -> Terms {
  :first_walk   => Terms { title: "First walk", minutes: 18, aphids: 8 }
  :before_bloom => Terms { title: "Before bloom", minutes: 15, aphids: 10 }
  :hot_spots    => Terms { title: "Hot spots", minutes: 15, aphids: 5 }
  :rain_coming  => Terms { title: "Rain coming", minutes: 10, aphids: 8 }
  :close_call   => Terms { title: "Close call", minutes: 25, aphids: 8 }
}

pub fn statement(aphids: Int) -> List<Text> {
  [
    "Treat at {aphids} or more aphids a leaf, with less than 1 ladybug per 20 aphids",
    "Wait at under {aphids} aphids a leaf",
    "Return at {aphids} or more aphids a leaf, with at least 1 ladybug per 20 aphids",
  ]
}

fn legend(aphids: Int) -> Text {
  half = F64(aphids) / 2.0
  "Aphids a leaf: . 0+ o {half}+ O {aphids}+ # {2 * aphids}+ % {4 * aphids}+"
}

test "the menu, the yard, the box and the review all state the exercise's own threshold" {
  chosen = each(Exercise.all)
  aphids = terms_of(chosen).aphids
  var state = App.new(1)

  menu = plain_lines(press(edit state, down.repeat(Int(chosen))))
  expect menu.filter(line => line.contains("aphids a leaf")) == statement(aphids)

  walking = plain_lines(press(edit state, enter))
  standing = if chosen == :first_walk { " Not covered yet" } else { "" }
  expect walking[18] == legend(aphids) + standing and walking[20..23] == statement(aphids)

  expect box_lines(press(edit state, enter)).last_items(4)[..3] == statement(aphids)

  findings = plain_lines(press(edit state, "w"))
  expect findings.has("Threshold: {aphids} aphids a leaf, 1 ladybug per 20 aphids")
  expect findings.any(line => line.contains("Aphids a leaf (│ is {aphids})"))

  expect plain_lines(press(edit state, "\t")).has(legend(aphids))
}

// Every leaf is exactly on the threshold, and the last is short of it by `missing`.
fn yard_on_the_line(aphids: Int, missing: Int, ladybugs: Int) -> Yard {
  Yard.filled_by(leaf => Insects {
    aphids: u16(if leaf.index() == 767 { aphids - missing } else { aphids }),
    ladybugs: if leaf.index() < ladybugs { 1 } else { 0 },
  })
}

test "she's judged by that threshold, to the last aphid and ladybug" {
  chosen = each(Exercise.all)
  aphids = terms_of(chosen).aphids
  enough = (768 * aphids).ceil_div(20)
  (missing, ladybugs, needed) =
    each((1, enough, "Wait"), (0, enough, "Return"), (0, enough - 1, "Treat"))
  (key, said) = each(answers)

  var state = app_in(yard_on_the_line(aphids, missing, ladybugs), chosen)
  expect plain_lines(press(edit state, enter + key))[1]
    == if said == needed {
      "Answer: right You said {said}, as the threshold does."
    } else {
      "Answer: wrong You said {said}, but the threshold says {needed}."
    }
}

test "the maps and the bars mark that threshold" {
  chosen = each(Exercise.all)
  aphids = terms_of(chosen).aphids
  (count, mark) = each((aphids - 1, "o"), (aphids, "O"))
  var state = app_in(Yard.filled_by(_ => Insects { aphids: u16(count), ladybugs: 0 }), chosen)
  expect press(edit state, "1l").contains("│ {mark}─@ ♣")

  // The truth and each of the six walks has a bar.
  expect press(edit state, "{enter}w").count("■│") == if count == aphids { 7 } else { 0 }
  block = "{mark} ".repeat(5) + mark
  expect press(edit state, "\t").contains("│ {block}║{block}║{block}║{block} │")
}

test "the next yard is of the same exercise, with all of its time" {
  chosen = each(Exercise.all)
  terms = terms_of(chosen)
  var state = App.new(1)
  _ = press(edit state, "{down.repeat(Int(chosen))}{enter}l1{enter}w")
  walking = plain_lines(press(edit state, each("n", "m\r")))
  expect walking[0].starts_with("{terms.title}, yard 2 {terms.minutes}:00 left")
  expect walking[20..23] == statement(terms.aphids)
}
