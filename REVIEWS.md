# Reviews
The owner has since decided all eight of the questions below. NOTES.md and README.md give today's rules.

## 2027-01-08, at d38efee
**No bug was found.**

### What was tried
- About 430 visits (100,000 keys) across the five exercises, typed into the built program in a real
  terminal, with slips, u, second looks, both boxes, the card and stray keys mixed in. About 6,000
  screens matched a separately written model of the clock, notices, notebook, maps and findings, and of
  her reliability. The model took its yards from the program, and left out the lessons and the patterns.
- The ticket's cases 1 to 6, and u after a new leaf, after a second look and after "Time's up".
- Yards 0 to 99,999 of each exercise. None panicked, all kept their distance from the threshold, each
  answer was needed in a third of them, and the gate misled about as often as NOTES.md says.
- Shrinking the terminal with each box or the card open, sizes from 1 by 1 to 500 by 200, Ctrl-Z and
  `fg`, a paste, Alt keys, invalid UTF-8, NO_COLOR, bad options and no terminal. A burst of 40,000 keys
  took 6 seconds.
- Five slips in a scratch copy, to see whether the claims around them would notice. None did: a fixed
  threshold for what her sample points to, 10 yards for reliability, only 3 leaves for it, wrong
  levels for the maps' marks, and an extra step as she recommends. README.md now says that those parts
  aren't proved. The committed program has none of these slips.

### For the owner to decide
These all follow NOTES.md. Each is in "First walk" with `--yard 5`, unless it says otherwise.
"The lap" is `kkl1lll1lll1lll1lll1lll1lll1lll1kkk1hhh1hhh1hhh1hhh1hhh1hhh1hhh1`.

1. **Should u say why it refuses after a new leaf?** After `1lll1u`, she reads "There's no step to take
   back.", with three steps on the map. No screen tells her that a new leaf makes the steps before it
   final. This is the open question in NOTES.md.
2. **Should a second look make steps final too?** `1l2h1u` leaves her at plant 2 with 17:10. She has the
   step to the gate back, but has still paid 15 seconds for a look at a leaf there.
3. **Should "Time's up" mention u?** In "Rain coming", after `lh` sixty times, it says only "Press Enter
   to recommend.", and still does after two u's, though a third gives her time for a leaf.
4. **Should wasting time excuse an early stop?** With `--yard 56`, the lap, Enter and t give "Your sample
   was too close to call. Use your time to sample more plants." If she first presses 1 another 28 times,
   she has the same sample, but her timing is "ran out", and she's told "That's bad luck, unless you
   favored some plants."

### Gaps that the owner has already accepted
- A mild bias passes. In "Hot spots" with `--yard 46`, walk the lap, and also turn leaf 2 wherever leaf 1
  has 5 aphids or more. Her average rises from 4.6 to 6.9, in a yard of 3.4, so she wrongly treats,
  with good coverage and good timing.
- The truth can lie outside the margin. In "Close call" with `--yard 53`, the lap gives 11.0, a margin
  of 2.0 and "Enough to decide", in a yard of 7.2.
- In a terminal that has shrunk to 79 columns, q ends a visit without asking.

## 2027-01-08, at 64eb172
**No bug was found.** This review looked at what the one above left out.

### What was tried
- About 600 visits in a real terminal, against a separately written model, which took its yards and the
  patterns' routes and leaves from the program. They reached all eight lessons. Each lesson matched, as
  did every route's row of the table, with its bar and reliability. No text was cut off at 80 by 24.
- About 970 true maps, for all six routes and both insects: every mark, highlighted plant and step.
- About 570 pictures of leaves, whose dots added up to the count, even with 187 aphids or 16 ladybugs.
- Each pattern pays for its steps and leaves, and ends with under 15 seconds left. Yards 0 to 2,999 and
  reliability's 100 yards all differ, within an exercise and between them. Each pattern's reliability
  is within 8 points of its score on those 3,000.
- 40 runs of 60 keys, typed in bursts and one at a time, with Home, End, the page and function keys,
  Shift-Tab and pastes among them. The screens and their colors matched.
- Ctrl-C in the yard, both boxes and the card, and SIGINT, SIGTERM, SIGHUP and SIGQUIT, all of which put
  the terminal back. Closing the terminal, four other values of TERM, mouse and focus reports, control
  keys, shrinking the terminal on the true map, and n after yard 4294967295.

### For the owner to decide
None of these breaks SPEC.md, README.md or NOTES.md. The shares are of yards 0 to 2,999.

1. **Should "Two rows" count too many aphids?** Its average is about a fifth too high in every
   exercise. In "Close call" it's too high in 97% of yards. It points to Treat or Return in 438 of the
   984 that need Wait, and to Wait in only 2 of the other 2,016. Yet a learner who copies it there with
   `--yard 53`, finds 8.6 in a yard of 7.2 and says Return is told "That's bad luck, unless you favored
   some plants." "Zigzag (W)" is about a tenth too high. No screen or page mentions either.
2. **Should two spots count as covering the yard?** In "Hot spots" with `--yard 0`,
   `kkkllll1k1l1j1l1k1l1j1lllllllll1k1l1j1l1k1l1j1` samples two clumps of eight plants, where the blocks'
   corners meet. She finds 2.8 in a yard of 8.7. After Enter and w, her coverage and timing are good, her
   standing is "Enough to decide", and the lesson is bad luck. Only her reliability shows the fault: 69,
   against the lap's 96.
3. **Should a late scout be praised?** In "First walk" with `--yard 0`, the lap, 1 another 39 times, Enter
   and w give "went on for 9:45", and below it "That's good scouting".
4. **Should a visit with no leaves have its own lesson?** In "First walk" with `--yard 7`, Enter and w at
   the gate give "Your sample didn't stand for the yard.", though she has no sample.

### A gap that the owner has already accepted
- A sound walk can fail. In "First walk" with `--yard 0`, the lap, `k1l1l1`, Enter and w give poor
  coverage, early timing and "You were right, but don't count on it", with a reliability of 100 of 100.
