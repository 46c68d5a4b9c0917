// The findings on her answer and her coverage, and then the page as a whole. Its other parts are
// tested in timing.tests, lesson.tests and comparison_view.tests.
import ./app { App }
import ./screens {
  answers, app_in, app_with, bunched_walk, chasing_walk, enter, findings_after, lap, lopsided_walk,
  press, started,
}
import ./tally { Insects }
import ./yard { Yard }

// Her answer

test "each key gives its recommendation, which is right in just one kind of yard" {
  (key, said) = each(answers)
  (aphids, ladybugs, needed) =
    each((u16(21), u16(1), "Treat"), (u16(7), u16(0), "Wait"), (u16(20), u16(1), "Return"))
  var state = app_with(aphids, ladybugs)
  screen = press(edit state, enter + key)
  if said == needed {
    expect screen.contains("Answer: right   You said {said}, as the threshold does.")
  } else {
    expect screen.contains("Answer: wrong   You said {said}, but the threshold says {needed}.")
  }
}

test "the review sets her estimate beside the truth" {
  var state = app_in(Yard.filled_by(leaf => Insects { aphids: u16(4 * leaf.number), ladybugs: 1 }))
  screen = press(edit state, "1{enter}w")
  expect screen.contains("Threshold: 8 aphids a leaf, 1 ladybug per 20 aphids")
  expect screen.contains("The yard:  10.0 aphids a leaf, 1 ladybug per 10 aphids")
  expect screen.contains("You found: 4.0 aphids a leaf, 1 ladybug per 4 aphids")
}

test "she can still recommend when her time has run out" {
  var state = app_with(9, 0)
  expect press(edit state, "1".repeat(72)).contains("Time's up")
  expect press(edit state, "{enter}t").contains("Answer: right")
}

// Her coverage

// The lines of the finding on coverage.
fn coverage_in(lines: [Text]) -> List<Text> {
  end = lines.find_where(line => line.starts_with("Timing:")) else panic("it comes next")
  copy lines[6..end]
}

fn row_of(lines: [Text], title: Str) -> Text {
  lines.last_where(line => line.starts_with(title)) else panic("the table has no such row")
}

test "coverage and the answer are reported separately, in all four combinations" {
  (walk, coverage_found) = each((lap, "Coverage: good"), ("1234", "Coverage: poor"))
  (key, answer_found) = each(("t", "Answer: right"), ("w", "Answer: wrong"))
  var state = app_with(9, 0)
  screen = press(edit state, walk + enter + key)
  expect screen.contains(coverage_found) and screen.contains(answer_found)
}

test "coverage names just the faults that it has, whatever the yard and her answer" {
  (walk, report): (Text, List<Text>) = each(
    (lap, ["Coverage: good You sampled every block, and leaned on none."]),
    (copy lap.trim_suffix("1"), ["Coverage: poor Fewer than two plants were sampled in A."]),
    (
      lap + "234l1234",
      ["Coverage: poor Your leaves were uneven: 9 from block A, and 2 from block B."],
    ),
    (
      lap + "kk" + "1234llllll".repeat(4) + "1",
      [
        "Coverage: poor Your leaves were uneven: 7 from block D, and 2 from block E.",
        "Over half of your leaves came from beside the fence.",
      ],
    ),
    (
      "l1" + "lll1".repeat(7) + "kkkkkkk1" + "hhh1".repeat(7),
      ["Coverage: poor Over half of your leaves came from beside the fence."],
    ),
    (
      "kl1l1llll1l1",
      [
        "Coverage: poor Fewer than two plants were sampled in A, B, C, D, G, H.",
        "Your leaves were uneven: 2 from block E, and 0 from block A.",
      ],
    ),
  )
  lines = findings_after(app_with(each(u16(0), u16(9)), 0), walk, each("t", "w"))
  expect coverage_in(lines) == report
}

test "a scout who stays by the gate is told all that's wrong with that" {
  var state = app_with(9, 0)
  screen = press(edit state, "1l1{enter}t")
  expect screen.contains("Fewer than two plants were sampled in A, B, C, D, F, G, H.")
  expect screen.contains("Your leaves were uneven: 2 from block E, and 0 from block A.")
  expect screen.contains("Over half of your leaves came from beside the fence.")
}

test "one plant's leaves have all three faults, and no leaves have one" {
  too_few = "Coverage: poor Fewer than two plants were sampled in every block."
  expect coverage_in(findings_after(started(5), "1234", "w")) == [
    too_few,
    "Your leaves were uneven: 4 from block E, and 0 from block A.",
    "Over half of your leaves came from beside the fence.",
  ]
  expect coverage_in(findings_after(started(5), "", "w")) == [too_few]
}

test "four leaves from one block and two from the others is good coverage, and five is poor" {
  (more, report) = each(
    ("2323", "Coverage: good You sampled every block, and leaned on none."),
    ("234", "Coverage: poor Your leaves were uneven: 5 from block A, and 2 from block B."),
  )
  lines = findings_after(started(5), lap + more, "t")
  expect lines[1].starts_with("Answer: right") and coverage_in(lines) == [report]
}

test "a sample that's mostly from near the gate is poor, even if her answer is right" {
  lines = findings_after(started(5), lopsided_walk, "t")
  expect lines[1].starts_with("Answer: right")
  expect coverage_in(lines)
    == ["Coverage: poor Your leaves were uneven: 12 from block E, and 2 from block A."]
  hers = row_of(lines, "Your walk")
  expect hers.starts_with("Your walk 36 9.1 ") and hers.ends_with("✗ poor 39 of 100")
}

test "turning every leaf wherever the first is bad makes a poor sample" {
  lines = findings_after(started(33), chasing_walk, "t")
  expect lines[1].starts_with("Answer: wrong")
  expect coverage_in(lines)
    == ["Coverage: poor Your leaves were uneven: 8 from block C, and 2 from block A."]
  expect row_of(lines, "The truth").starts_with("The truth 768 5.1 ")
  expect row_of(lines, "Your walk").starts_with("Your walk 34 8.5 ")
}

test "plants bunched where blocks meet pass for good coverage, however far off they are" {
  lines = findings_after(started(0, :hot_spots), bunched_walk, "w")
  expect lines[3].starts_with("The yard: 8.7 ") and lines[4].starts_with("You found: 2.8 ")
  expect lines[6].starts_with("Coverage: good")
  expect row_of(lines, "Your walk").ends_with(" 69 of 100")
}

// The whole page

test "the first visit in README.md gives the review that's shown there" {
  var state = App.new(5)
  expect press(edit state, enter + lap).contains("Ladybugs too close to call")
  expect press(edit state, "kl1").contains("Enough to decide")
  expect press(edit state, "{enter}t").lines()[..21] == [
    "Review of First walk, yard 5",
    "Answer: right   You said Treat, as the threshold does.",
    "                Threshold: 8 aphids a leaf, 1 ladybug per 20 aphids",
    "                The yard:  12.3 aphids a leaf, 1 ladybug per 41 aphids",
    "                You found: 11.8 aphids a leaf, 1 ladybug per 26 aphids",
    "",
    "Coverage: good  You sampled every block, and leaned on none.",
    "Timing: good    You had seen enough, and stopped with 9:17 left.",
    "                Margin 2.0, from 17 plants. Enough to decide.",
    "",
    "That's good scouting: you covered the yard, and followed your sample.",
    "",
    "Route       Leaves  Aphids a leaf (│ is 8)   Points to  Coverage   Reliability",
    "The truth      768  12.3 ■■■■■■│■■■          Treat",
    "Your walk       17  11.8 ■■■■■■│■■           ✓ Treat    ✓ good      100 of 100",
    "By the gate     65   2.3 ■     │             ✗ Wait     ✗ poor        0 of 100",
    "Fence line      49   6.2 ■■■■  │             ✗ Wait     ✗ poor       70 of 100",
    "Diagonal        60   9.4 ■■■■■■│■            ✓ Treat    ✗ poor       69 of 100",
    "Two rows        55  15.3 ■■■■■■│■■■■■        ✓ Treat    ✓ good       95 of 100",
    "Zigzag (W)      49  12.2 ■■■■■■│■■■          ✓ Treat    ✓ good       89 of 100",
    "Reliability is how often the same leaves point the right way in other yards.",
  ]
}

test "the longest review fits on the screen" {
  var state = app_with(9, 0)
  screen = press(edit state, "1l1{enter}w")
  expect screen.contains("Reliability is how often") and not screen.contains("…")
}

test "all three faults in her coverage leave room for her timing, the table and the keys" {
  lines = findings_after(started(5), "1234", "w")
  expect lines[9] == "Timing: early You hadn't seen enough, and stopped with 17:00 left."
  expect lines[15].starts_with("The truth") and lines[16..22].all(row => row.ends_with(" of 100"))
  expect lines[22].starts_with("Reliability is how often") and lines[23].ends_with("q quit")
  expect not lines.any(line => line.contains("…"))
}

test "after the review comes a new yard or the menu" {
  var state = started(41)
  expect press(edit state, "{enter}wn").contains("First walk, yard 42")
  expect press(edit state, "{enter}wm").contains("Exercises")
}
