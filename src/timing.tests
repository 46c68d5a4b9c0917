import ./app { App }
import ./screens { answers, findings_after, lap, press, started, timing_in }

// The finding on timing after this walk, which has to be the same whatever she answers.
fn timing_after(take state: App, walk: Str) -> List<Text> {
  timing_in(findings_after(state, walk, each(answers).0))
}

test "she's early if she stops on the threshold, and in good time once she has settled it" {
  (more, finding): (Text, List<Text>) = each(
    (
      "",
      [
        "Timing: early You hadn't seen enough, and stopped with 9:45 left.",
        "Margin 2.0, from 16 plants. Aphids too close to call.",
      ],
    ),
    (
      "1".repeat(27),
      [
        "Timing: early You hadn't seen enough, and stopped with 3:00 left.",
        "Margin 2.0, from 16 plants. Aphids too close to call.",
      ],
    ),
    (
      "kl1lll1lll1lll1lll1lll1",
      [
        "Timing: good You had seen enough, and stopped with 6:47 left.",
        "Margin 1.8, from 22 plants. Enough to decide.",
      ],
    ),
  )
  expect timing_after(started(56), lap + more) == finding
}

test "she may go on for three minutes after she has seen enough, and no more" {
  (more, finding): (Text, Text) = each(
    ("", "Timing: good You had seen enough, and stopped with 6:45 left."),
    ("l", "Timing: late You had seen enough at leaf 16, and went on for 3:05."),
    ("1", "Timing: late You had seen enough at leaf 16, and went on for 3:15."),
    ("1".repeat(27), "Timing: late You had seen enough at leaf 16, and went on for 9:45."),
  )
  expect timing_after(started(0), lap + "1".repeat(12) + more)[0] == finding
}

test "a step that she took back doesn't make her late" {
  (more, finding) = each(
    ("l", "Timing: late You had seen enough at leaf 16, and went on for 3:05."),
    ("lu", "Timing: good You had seen enough, and stopped with 6:45 left."),
  )
  expect timing_after(started(0), lap + "lh".repeat(18) + more)[0] == finding
}

test "a second look has no number of its own" {
  expect timing_after(started(0), lap.replace("kkl1", "kkl111") + "1".repeat(13))[0]
    == "Timing: late You had seen enough at leaf 16, and went on for 3:15."
}

test "she's early if her last leaves undid what she had seen" {
  expect timing_after(started(0), lap + "234") == [
    "Timing: early You hadn't seen enough, and stopped with 9:00 left.",
    "Margin 2.0, from 16 plants. Not covered yet.",
  ]
}

test "she's late from the first time that she had seen enough, even if that didn't last" {
  more = "kl1lll1lll1lll1lll1lll1lll1lll1jjjjj1hhh1hhh1hhh1hhh1hhh1hhh1hhh1"
  var state = started(45)
  expect press(edit state, lap + more).contains("9.4 aphids a leaf")
  expect timing_after(state, "") == [
    "Timing: late You had seen enough at leaf 16, and went on for 8:23.",
    "Margin 1.5, from 32 plants. Aphids too close to call.",
  ]
}

test "if she hasn't seen enough, she's early with three minutes left, and ran out with less" {
  (walk, finding): (Text, Text) = each(
    ("", "Timing: early You hadn't seen enough, and stopped with 18:00 left."),
    ("1234", "Timing: early You hadn't seen enough, and stopped with 17:00 left."),
    ("1".repeat(60), "Timing: early You hadn't seen enough, and stopped with 3:00 left."),
    (
      "1".repeat(60) + "l",
      "Timing: ran out You hadn't seen enough, but had little or no time left.",
    ),
  )
  expect timing_after(started(5), walk)[0] == finding
}

test "timing goes by the threshold and the clock of her exercise" {
  expect timing_after(started(5, :hot_spots), lap) == [
    "Timing: good You had seen enough, and stopped with 6:45 left.",
    "Margin 1.3, from 16 plants. Enough to decide.",
  ]
}
