import ./app { App }
import ./exercise { Exercise }
import ./screens {
  answers, app_in, enter, escape, lap, lesson_in, lopsided_walk, plain_lines, press, started,
}
import ./tally { Insects }
import ./yard { Yard }

fn app_with(aphids: u16, ladybugs: u16) -> App {
  app_in(Yard.filled_by(_ => Insects { aphids, ladybugs }))
}

test "each key gives its recommendation, which is right in just one kind of yard" {
  (key, said) = each(answers)
  (aphids, ladybugs, needed) =
    each((u16(21), u16(1), "Treat"), (u16(7), u16(0), "Wait"), (u16(20), u16(1), "Return"))
  var state = app_with(aphids, ladybugs)
  screen = press(edit state, enter + key)
  if said == needed {
    expect screen.contains("Answer: right   You said {said}, as the threshold does.")
  } else {
    expect screen.contains("Answer: wrong   You said {said}, but the threshold says {needed}.")
  }
}

test "the review sets her estimate beside the truth" {
  var state = app_in(Yard.filled_by(leaf => Insects { aphids: u16(4 * leaf.number), ladybugs: 1 }))
  screen = press(edit state, "1{enter}w")
  expect screen.contains("Threshold: 8 aphids a leaf, 1 ladybug per 20 aphids")
  expect screen.contains("The yard:  10.0 aphids a leaf, 1 ladybug per 10 aphids")
  expect screen.contains("You found: 4.0 aphids a leaf, 1 ladybug per 4 aphids")
}

test "she can still recommend when her time has run out" {
  var state = app_with(9, 0)
  expect press(edit state, "1".repeat(72)).contains("Time's up")
  expect press(edit state, "{enter}t").contains("Answer: right")
}

test "nothing is recommended or spent by a stray key, and Esc goes back to the yard" {
  var state = app_with(9, 0)
  expect press(edit state, "twr{enter}l 1").contains("What do you recommend?")
  screen = press(edit state, escape)
  expect screen.contains("18:00 left") and not screen.contains("What do you recommend?")
}

test "after the review comes a new yard or the menu" {
  var state = started(41)
  expect press(edit state, "{enter}wn").contains("First walk, yard 42")
  expect press(edit state, "{enter}wm").contains("Exercises")
}

test "coverage and the answer are reported separately, in all four combinations" {
  (walk, spread_found) = each((lap, "Coverage: good"), ("1234", "Coverage: poor"))
  (key, answer_found) = each(("t", "Answer: right"), ("w", "Answer: wrong"))
  var state = app_with(9, 0)
  screen = press(edit state, walk + enter + key)
  expect screen.contains(spread_found) and screen.contains(answer_found)
}

test "a scout who stays by the gate is told all that's wrong with that" {
  var state = app_with(9, 0)
  screen = press(edit state, "1l1{enter}t")
  expect screen.contains("Fewer than two plants were sampled in A, B, C, D, F, G, H.")
  expect screen.contains("Your leaves were uneven: 2 from block E, and 0 from block A.")
  expect screen.contains("Over half of your leaves came from beside the fence.")
  expect screen.contains("You were right, but don't count on it.")
}

test "she's told if her sample misled her, but her answer is still wrong" {
  var state = app_in(Yard.filled_by(leaf => Insects {
    aphids: if leaf.number == 1 { 0 } else { 20 },
    ladybugs: 0,
  }))

  screen = press(edit state, "{lap}{enter}w")
  expect screen.contains("Answer: wrong") and screen.contains(misled)
}

test "the patterns walk her yard, and are set beside her walk and the truth" {
  var state = app_in(Yard.filled_by(leaf => Insects {
    aphids: if leaf.plant.place < 6 { 0 } else { 16 },
    ladybugs: 0,
  }))

  lines = plain_lines(press(edit state, "1l1{enter}w"))
  expect lines.any(line => line.starts_with("The truth 768 12.0 ■■■■■■│■■■ Treat"))
  expect lines.any(line => line.starts_with("Your walk 2 0.0 │ ✗ Wait ✗ poor"))
  expect lines.any(line => line.starts_with("By the gate 65 0.0 │ ✗ Wait ✗ poor"))
  expect lines.any(line => line.starts_with("Diagonal 60 ") and line.contains("✓ Treat ✗ poor"))
  expect lines.any(line => line.starts_with("Zigzag (W) 49 ") and line.contains("✓ Treat ✓ good"))
}

test "the longest review fits on the screen, and an empty sample is never right" {
  var state = app_with(9, 0)
  screen = press(edit state, "1l1{enter}w")
  expect screen.contains("Reliability is how often") and not screen.contains("…")
  expect press(edit state, "n{enter}w").contains("✗ nothing  ✗ poor        0 of 100")
}

// The lines of the finding on coverage.
fn coverage_in(lines: [Text]) -> List<Text> {
  end = lines.find_where(line => line.starts_with("Timing:")) else panic("it comes next")
  copy lines[6..end]
}

fn row_of(lines: [Text], title: Str) -> Text {
  lines.last_where(line => line.starts_with(title)) else panic("the table has no such row")
}

fn coverage_report(walk: Str, aphids: u16, key: Str) -> List<Text> {
  var state = app_with(aphids, 0)
  coverage_in(plain_lines(press(edit state, walk + enter + key)))
}

test "coverage names just the faults that it has, whatever the yard and her answer" {
  (walk, report): (Text, List<Text>) = each(
    (lap, ["Coverage: good You sampled every block, and leaned on none."]),
    (copy lap.trim_suffix("1"), ["Coverage: poor Fewer than two plants were sampled in A."]),
    (
      lap + "234l1234",
      ["Coverage: poor Your leaves were uneven: 9 from block A, and 2 from block B."],
    ),
    (
      lap + "kk" + "1234llllll".repeat(4) + "1",
      [
        "Coverage: poor Your leaves were uneven: 7 from block D, and 2 from block E.",
        "Over half of your leaves came from beside the fence.",
      ],
    ),
    (
      "l1" + "lll1".repeat(7) + "kkkkkkk1" + "hhh1".repeat(7),
      ["Coverage: poor Over half of your leaves came from beside the fence."],
    ),
    (
      "kl1l1llll1l1",
      [
        "Coverage: poor Fewer than two plants were sampled in A, B, C, D, G, H.",
        "Your leaves were uneven: 2 from block E, and 0 from block A.",
      ],
    ),
  )
  expect coverage_report(walk, each(u16(0), u16(9)), each("t", "w")) == report
}

test "the lesson tells a poor sample from a misleading one and from a misreading" {
  (is_covered, is_right, is_sample_right, expected) = each(
    (true, true, true, "That's good scouting"),
    (true, true, false, "You were right, though your sample pointed the other way"),
    (true, false, true, "Your own sample pointed to the right answer"),
    (true, false, false, misled),
    (false, true, true, "You were right, but don't count on it"),
    (false, true, false, "You were right, but don't count on it"),
    (false, false, true, "Your own sample pointed to the right answer"),
    (false, false, false, "Your sample didn't stand for the yard"),
  )

  // The yard needs treating, and she only turns first leaves.
  var state = app_in(Yard.filled_by(leaf => Insects {
    aphids: if leaf.number == 1 and not is_sample_right { 0 } else { 20 },
    ladybugs: 0,
  }))

  walk = if is_covered { lap } else { "1" }
  expect press(edit state, "{walk}{enter}{if is_right { "t" } else { "w" }}").contains(expected)
}

test "an answer that her sample didn't point to isn't put down to her sample" {
  // The yard needs treating, her sample says to wait, and she says that she'll return.
  var state = app_in(Yard.filled_by(leaf => Insects {
    aphids: if leaf.number == 1 { 0 } else { 20 },
    ladybugs: 0,
  }))

  expect lesson_in(plain_lines(press(edit state, "{lap}{enter}r")))
    == "Your sample pointed the wrong way, and your answer didn't follow it either."
}

test "a scout who lingers at the worst plants isn't told that her sample was fair" {
  // The yard can wait, as one leaf from each of her plants would have shown.
  var state = app_in(Yard.filled_by(leaf => Insects {
    aphids: if leaf.plant.place < 6 { 20 } else { 0 },
    ladybugs: 0,
  }))

  walk = "kkl1234lll1234" + "lll1".repeat(6) + "kkk1" + "hhh1".repeat(5) + "hhh1234hhh1234"
  lines = plain_lines(press(edit state, "{walk}{enter}t"))
  expect lines[1].starts_with("Answer: wrong") and lines[6].starts_with("Coverage: poor")
  expect lesson_in(lines)
    == "Your sample didn't stand for the yard. Spread it evenly through every block."
}

const well_done = "That's good scouting: you covered the yard, and followed your sample."
const too_long = "You were right, but you went on too long. Stop once you've seen enough."
const misled = "Your sample misled you. That can be chance, or where you chose to sample."
const ran_short = "Your time ran short, and your sample was still too close to call."
const too_close = "Your sample was too close to call. Use your time to sample more plants."

test "a mild bias passes as good coverage, but she's warned of it if it misleads her" {
  // Both yards can wait. She finds 8.0 aphids a leaf in the first, and 12.0 in the second.
  (in_the_west, expected) = each((u16(20), too_close), (u16(30), misled))
  var state = app_in(Yard.filled_by(leaf => Insects {
    aphids: if leaf.plant.place < 6 { in_the_west } else { 0 },
    ladybugs: 0,
  }))

  walk = "kkl12lll12" + "lll1".repeat(6) + "kkk1" + "hhh1".repeat(5) + "hhh12hhh12"
  lines = plain_lines(press(edit state, "{walk}{enter}t"))
  expect lines[1].starts_with("Answer: wrong") and lines[6].starts_with("Coverage: good")
  expect lesson_in(lines) == expected
}

// The findings in this yard, after she takes this walk and gives this answer.
fn findings_in(
  yard_number: u32,
  walk: Str,
  key: Str,
  exercise: Exercise = :first_walk,
) -> List<Text> {
  var state = started(yard_number, exercise)
  plain_lines(press(edit state, walk + enter + key))
}

test "a sample that's mostly from near the gate is poor, even if her answer is right" {
  lines = findings_in(5, lopsided_walk, "t")
  expect lines[1].starts_with("Answer: right")
  expect coverage_in(lines)
    == ["Coverage: poor Your leaves were uneven: 12 from block E, and 2 from block A."]
  expect lesson_in(lines)
    == "You were right, but don't count on it. Spread your sample evenly next time."
  hers = row_of(lines, "Your walk")
  expect hers.starts_with("Your walk 36 9.1 ") and hers.ends_with("✗ poor 39 of 100")
}

test "turning every leaf wherever the first is bad makes a poor sample" {
  walk = "kkl1234lll1lll1lll1lll1lll1234lll1234lll1kkk1hhh1hhh1234hhh1234hhh1234hhh1hhh1hhh1"
  lines = findings_in(33, walk, "t")
  expect lines[1].starts_with("Answer: wrong")
  expect coverage_in(lines)
    == ["Coverage: poor Your leaves were uneven: 8 from block C, and 2 from block A."]
  expect lesson_in(lines)
    == "Your sample didn't stand for the yard. Spread it evenly through every block."
  expect row_of(lines, "The truth").starts_with("The truth 768 5.1 ")
  expect row_of(lines, "Your walk").starts_with("Your walk 34 8.5 ")
}

test "four leaves from one block and two from the others is good coverage, and five is poor" {
  (more, report) = each(
    ("2323", "Coverage: good You sampled every block, and leaned on none."),
    ("234", "Coverage: poor Your leaves were uneven: 5 from block A, and 2 from block B."),
  )
  lines = findings_in(5, lap + more, "t")
  expect lines[1].starts_with("Answer: right") and coverage_in(lines) == [report]
}

test "one plant's leaves have all three faults, which fit on the screen, and no leaves have one" {
  too_few = "Coverage: poor Fewer than two plants were sampled in every block."
  lines = findings_in(5, "1234", "w")
  expect coverage_in(lines) == [
    too_few,
    "Your leaves were uneven: 4 from block E, and 0 from block A.",
    "Over half of your leaves came from beside the fence.",
  ]
  expect lines[9] == "Timing: early You hadn't seen enough, and stopped with 17:00 left."
  expect lesson_in(lines).starts_with("Your sample didn't stand for the yard.")
  expect lines[15].starts_with("The truth") and lines[16..22].all(row => row.ends_with(" of 100"))
  expect lines[22].starts_with("Reliability is how often") and lines[23].ends_with("q quit")
  expect not lines.any(line => line.contains("…"))
  expect coverage_in(findings_in(5, "", "w")) == [too_few]
}

test "timing can cost her the praise or the excuse, and changes no other lesson" {
  (yard_number, more, key, answer_found, timing_found, expected): (u32, Text, Str, Str, Str, Str) =
    each(
      (56, "", "t", "wrong", "early", too_close),
      (5, "", "t", "right", "early", too_close),
      (56, "kl1lll1lll1lll1lll1lll1", "w", "right", "good", "That's good scouting"),
      (0, "1".repeat(12), "w", "right", "good", "That's good scouting"),
      (0, "1".repeat(12) + "l", "w", "right", "late", too_long),
      (5, "1".repeat(28), "t", "right", "ran out", "That's good scouting"),
      (56, "1".repeat(28), "t", "wrong", "ran out", ran_short),
      (56, "", "w", "right", "early", "You were right, though"),
      (56, "", "r", "wrong", "early", "Your sample pointed the wrong way"),
      (5, "", "w", "wrong", "early", "Your own sample pointed to the right answer"),
      (0, "234", "w", "right", "early", "You were right, but don't count on it"),
    )
  lines = findings_in(yard_number, lap + more, key)
  expect lines[1].starts_with("Answer: {answer_found}")
  expect lines[6].starts_with(if more == "234" { "Coverage: poor" } else { "Coverage: good" })
  expect lines[7].starts_with("Timing: {timing_found}")
  expect lesson_in(lines).starts_with(expected)
}

test "keeping to two rows isn't called bad luck, whether she stops in time or late" {
  (second_looks, timing_found) = each((0, "Timing: good"), (13, "Timing: late"))
  (key, expected): (Str, Str) = each(
    ("r", misled),
    ("t", "Your sample pointed the wrong way, and your answer didn't follow it either."),
  )
  lines = findings_in(53, lap + "1".repeat(second_looks), key, :close_call)
  expect lines[1].starts_with("Answer: wrong") and lines[6].starts_with("Coverage: good")
  expect lines[7].starts_with(timing_found)
  expect lesson_in(lines) == expected
}

test "plants bunched where blocks meet pass for good coverage, but aren't called bad luck" {
  lines = findings_in(0, "kkkllll1k1l1j1l1k1l1j1lllllllll1k1l1j1l1k1l1j1", "w", :hot_spots)
  expect lines[3].starts_with("The yard: 8.7 ") and lines[4].starts_with("You found: 2.8 ")
  expect lines[6].starts_with("Coverage: good") and lines[7].starts_with("Timing: good")
  expect row_of(lines, "Your walk").ends_with(" 69 of 100")
  expect lesson_in(lines) == misled
}

test "wasting her time doesn't excuse a sample that was too close to call" {
  (second_looks, key, timing_found, expected): (Int, Str, Str, Str) = each(
    (27, "t", "Timing: early You hadn't seen enough, and stopped with 3:00 left.", too_close),
    (28, "t", "Timing: ran out", ran_short),
    (28, "w", "Timing: ran out", "You were right, though your sample pointed the other way."),
  )
  lines = findings_in(56, lap + "1".repeat(second_looks), key)
  expect lines[7].starts_with(timing_found)
  expect lesson_in(lines) == expected
}

test "a right answer is good scouting, even if her time ran out" {
  lines = findings_in(25, lap, "w", :rain_coming)
  expect lines[1].starts_with("Answer: right") and lines[6].starts_with("Coverage: good")
  expect lines[7].starts_with("Timing: ran out")
  expect lesson_in(lines) == well_done
}

test "a late scout is told that she went on too long, in place of praise" {
  late = "Timing: late You had seen enough at leaf 16, and went on for"
  (second_looks, key, timing_found, expected): (Int, Str, Text, Str) = each(
    (12, "w", "Timing: good You had seen enough, and stopped with 6:45 left.", well_done),
    (13, "w", "{late} 3:15.", too_long),
    (39, "w", "{late} 9:45.", too_long),
    (
      13,
      "t",
      "{late} 3:15.",
      "Your own sample pointed to the right answer. Check it against the threshold.",
    ),
  )
  lines = findings_in(0, lap + "1".repeat(second_looks), key)
  expect lines[7] == timing_found
  expect lesson_in(lines) == expected
}

test "with no leaf, her answer is called a guess, whether it's right or wrong" {
  guessed = "You turned no leaf, so your answer was a guess. Sample the yard next time."
  (walk, key, answer_found, expected) = each(
    ("", "w", "Answer: wrong", guessed),
    ("", "r", "Answer: right", guessed),
    ("ll", "t", "Answer: wrong", guessed),
    (
      "1",
      "w",
      "Answer: wrong",
      "Your sample didn't stand for the yard. Spread it evenly through every block.",
    ),
  )
  lines = findings_in(7, walk, key)
  expect lines[1].starts_with(answer_found)
  expect lesson_in(lines) == expected
}

test "idling until she's late earns a kinder lesson, if she had once seen enough" {
  (second_looks, timing_found, expected) = each(
    (11, "Timing: early You hadn't seen enough, and stopped with 13:45 left.", too_close),
    (12, "Timing: late You had seen enough at leaf 16, and went on for 3:15.", misled),
  )
  lines = findings_in(76, lap + "2" + "1".repeat(second_looks), "t", :close_call)
  expect lines[1].starts_with("Answer: wrong") and lines[7] == timing_found
  expect lines[8].ends_with("Aphids too close to call.")
  expect lesson_in(lines) == expected
}
