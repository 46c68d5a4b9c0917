// These tests run the real main on a fake terminal. Time is simulated, so waiting takes no time.
import sockets { FakeSignals }
import system { FakeEnv, FakeLog, FakeStdin, FakeStdout }
import unix { FakeTerminal }
import ./screens { enter, escape, pick_keys, press, right, started, up }

with Env = FakeEnv.new(),
  Log = FakeLog.new(),
  Signals = FakeSignals.new(),
  Stdin = FakeStdin { input: [], stays_open: true },
  Stdout, Console = FakeStdout.new(),
  Terminal = FakeTerminal.new()

test "q quits, and the terminal is put back" {
  // If the q were lost, the program would rightly keep running.
  run_as_written()
  Stdin.after(1s, "\r")
  Stdin.after(2s, "q")
  expect main() == 0 and Terminal.mode is :normal
  expect Stdout.out.contains("gate")
}

test "q and y end a visit, and the terminal is put back" {
  run_as_written()
  Stdin.after(1s, "\rl1q")
  Stdin.after(2s, "y")
  expect main() == 0 and Terminal.mode is :normal
  expect Stdout.out.contains("Quit and lose this visit?")
}

test "Ctrl-C never asks, and isn't a success" {
  run_as_written()
  Stdin.after(1s, each("", "\rl", "\rl\r", "\rlq", "?", "\rl?") + "\x03")
  expect main() == 130 and Terminal.mode is :normal
}

test "the terminal is put back after SIGTERM" {
  run_as_written()  // If the signal were lost, the program would rightly keep running.
  Signals.after(1s, :term)
  _ = main()
  expect Terminal.mode is :normal and Signals.exit_signal == :term
}

test "it says so if there's no terminal" {
  Terminal.attached = false
  expect main() == 1 and Log.lines.any(line => line.contains("can't use the terminal"))
}

test "--yard chooses the first yard" {
  run_as_written()
  Env.arguments = ["--yard", "4294967295"]
  Stdin.after(1s, "\r")
  Stdin.after(2s, "q")
  expect main() == 0 and Stdout.out.contains("yard 4294967295")
}

test "a yard number that's out of range is refused" {
  Env.arguments = ["--yard", each("-1", "4294967296", "north")]
  expect main() == 2
}

test "Esc closes the box even if the next key comes right behind it" {
  run_as_written()
  Stdin.after(1s, "\r\r")
  Stdin.after(2s, "\x1bl")
  Stdin.after(3s, "qy")
  expect main() == 0 and Stdout.out.contains("Row 8, plant 2")
}

// The screen that she reaches from the open box, with this long between her keys.
fn screen_at_pace(keys: [Text], pause: Duration) -> Text {
  var state = started(1)
  _ = press(edit state, enter)
  for at, key in keys { Stdin.after(1s + pause * at, key) }
  Stdin.after(2s + pause * keys.size, "\x03")
  expect run_on_screen(edit state) is :interrupted
  press(edit state, "")
}

const keyboard: List<Text> = [
  escape,
  enter,
  up,
  right,
  "\t",
  "k",
  "l",
  " ",
  "2",
  "w",
  "b",
  "n",
  "m",
  "?",
  "u",
]

test "keys do the same however quickly they arrive" (choices: List<u8>) {
  run_as_written()  // A key that's lost or late would rightly change the screen.
  keys = pick_keys(choices, keyboard, 12)
  expect screen_at_pace(keys, each(0ms, 10ms)) == screen_at_pace(keys, 1s)
}

test "the question takes the keys that come right behind q, and no more" {
  keys: List<Text> = [escape, "l", enter, "q", "w", "q", escape, escape, "q", "q", "l", "n", "1"]
  expect screen_at_pace(keys, each(0ms, 10ms, 1s)) == screen_at_pace([escape, "l", "1"], 1s)
}

test "q, Ctrl-L and Ctrl-Z only close the card, and a paste leaves it open" {
  closing = each("q", "\x0c", "\x1a", "\x1b[200~lll\x1b[201~l")
  keys: List<Text> = [escape, "?", closing, "1"]
  expect screen_at_pace(keys, each(0ms, 1s)) == screen_at_pace([escape, "1"], 1s)
}

test "the yard after the last one has a number that --yard accepts" {
  run_as_written()
  Env.arguments = ["--yard", "4294967295"]
  Stdin.after(1s, "\r\rwn")
  Stdin.after(2s, "q")
  expect main() == 0 and Stdout.out.contains("First walk, yard 0 ")
}
