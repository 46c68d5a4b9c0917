// Until she recommends, the screen depends only on the leaves that she has turned.
import extra/tui { Frame, Run }
import ./app { App }
import ./exercise { Exercise }
import ./screens {
  app_in, down, draw, enter, escape, findings_after, lap, pick_keys, press, started, timing_in,
}
import ./tally { Insects }
import ./yard { Yard }

// On every unturned leaf, these make yards that need Wait, Treat and Return.
const fillings = [
  Insects { aphids: 0, ladybugs: 0 },
  Insects { aphids: 900, ladybugs: 0 },
  Insects { aphids: 900, ladybugs: 90 },
]

// Returns the text and styles on the screen, apart from the yard's number.
fn seen_after(edit state: App, keys: [Text], yard_number: u32) -> List<List<Run>> {
  var frame = draw(edit state, "")
  for key in keys { frame = draw(edit state, key) }
  frame.runs().map(line => line.map(run => {
    Run { ..run, text: run.text.replace("yard {yard_number}", "yard N") }
  }))
}

// A yard with the leaves that she has turned, and this filling on all of the others.
fn refilled_yard(state: App, filling: Insects) -> Yard {
  :walking(walked) = state.screen else panic("she's still walking")
  Yard.filled_by(leaf => walked.visit.seen_on(leaf) else filling)
}

// Types the keys in a real yard, and in one that shares only the leaves that they turn. That one
// has another number too, since a screen could grow a yard again from its number.
fn expect_no_leak(chosen: Exercise, yard_number: u32, keys: [Text], filling: Insects) {
  var state = started(yard_number, chosen)
  seen = seen_after(edit state, keys, yard_number)
  var other = app_in(refilled_yard(state, filling), chosen, yard_number + 1)
  expect seen_after(edit other, keys, yard_number + 1) == seen
}

test "no notice gives a leaf away, and nor does either box" {
  set_time_limit(120s)
  chosen = each(Exercise.all)
  seconds = chosen.allowance.seconds()
  walk = each(
    "",
    "l",
    "h",
    "1",
    "11",
    "     ",
    "1l2k3",
    "1".repeat(seconds / 15 + 1),
    "lh".repeat(seconds / 10 + 1),
  )
  ending: List<Text> = each([], [enter], [enter, escape], ["q"])
  for filling in fillings { expect_no_leak(chosen, 11, [walk] + ending, filling) }
}

test "taking back a step gives no leaf away, and nor does having none to take back" {
  walk: Text = each("u", "lu", "l1u", "l1ku")
  for filling in fillings { expect_no_leak(:first_walk, 11, [walk], filling) }
}

// After the lap, these yards give each standing that a covered yard can.
test "her margin, her standing and the card give no leaf away" {
  ending: List<Text> = each([], [enter], ["?"])
  yard_number: u32 = each(0, 5, 56)
  for filling in fillings {
    expect_no_leak(:first_walk, yard_number, [lap] + ending, filling)
  }
}

test "her timing is the same whatever is on the leaves that she didn't turn" {
  walk = lap + "1".repeat(each(0, 30))
  var state = started(each(u32(0), u32(56)))
  _ = press(edit state, walk)
  found = timing_in(findings_after(state, "", "t"))
  for filling in fillings {
    expect timing_in(findings_after(app_in(refilled_yard(state, filling)), walk, "t")) == found
  }
}

// The keys of the yard and of the review, apart from those that would end the visit.
const keyboard: List<Text> = [
  "h", "j", "k", "k", "l", "l", " ", "1", "2", "3", "4", "\r", "\x1b", "\t", "b", "n", "m", "?",
  "u",
]

// These never open a box or take a step back, so they lead farther into the yard.
const walking_keys: List<Text> = ["h", "j", "k", "l", " ", "1", "3"]

type FiveDigits = u32 where 10_000 <= it < 99_999  // Both yards' titles are then as wide.

test "nothing that she types gives a leaf away" (
  chosen: Exercise,
  yard_number: FiveDigits,
  choices: List<u8>,
) {
  set_time_limit(120s)
  typed: List<Text> =
    each(pick_keys(choices, keyboard, 40), [pick_keys(choices, walking_keys, 80).join("")])
  for filling in fillings {
    expect_no_leak(chosen, yard_number, typed, filling)
    expect_no_leak(chosen, yard_number, typed + [enter], filling)
  }
}

test "nothing is given away at any plant of the yard" {
  walk = "k".repeat(each(0..8)) + "l".repeat(each(0..24))
  expect_no_leak(:first_walk, 11, [walk, "1"], fillings[2])
}

test "the menu says nothing about the yard that comes next" (one: u32, another: u32) {
  choice = down.repeat(each(0..5))
  var state = App.new(one), other = App.new(another)
  expect draw(edit state, choice).runs() == draw(edit other, choice).runs()
}
