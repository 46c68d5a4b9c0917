# Reviews

## 2027-01-08, at d38efee
**No bug was found.**

### What was tried
- About 430 visits (100,000 keys) across the five exercises, typed into the built program in a real
  terminal, with slips, u, second looks, both boxes, the card and stray keys mixed in. About 6,000
  screens matched a separately written model of the clock, notices, notebook, maps and findings, and of
  her reliability. The model took its yards from the program, and left out the lessons and the patterns.
- The ticket's cases 1 to 6, and u after a new leaf, after a second look and after "Time's up".
- Yards 0 to 99,999 of each exercise. None panicked, all kept their distance from the threshold, each
  answer was needed in a third of them, and the gate misled about as often as NOTES.md says.
- Shrinking the terminal with each box or the card open, sizes from 1 by 1 to 500 by 200, Ctrl-Z and
  `fg`, a paste, Alt keys, invalid UTF-8, NO_COLOR, bad options and no terminal. A burst of 40,000 keys
  took 6 seconds.
- Five slips in a scratch copy, to see whether the claims around them would notice. None did: a fixed
  threshold for what her sample points to, 10 yards for reliability, only 3 leaves for it, wrong
  levels for the maps' marks, and an extra step as she recommends. README.md now says that those parts
  aren't proved. The committed program has none of these slips.

### For the owner to decide
These all follow NOTES.md. Each is in "First walk" with `--yard 5`, unless it says otherwise.
"The lap" is `kkl1lll1lll1lll1lll1lll1lll1lll1kkk1hhh1hhh1hhh1hhh1hhh1hhh1hhh1`.

1. **Should u say why it refuses after a new leaf?** After `1lll1u`, she reads "There's no step to take
   back.", with three steps on the map. No screen tells her that a new leaf makes the steps before it
   final. This is the open question in NOTES.md.
2. **Should a second look make steps final too?** `1l2h1u` leaves her at plant 2 with 17:10. She has the
   step to the gate back, but has still paid 15 seconds for a look at a leaf there.
3. **Should "Time's up" mention u?** In "Rain coming", after `lh` sixty times, it says only "Press Enter
   to recommend.", and still does after two u's, though a third gives her time for a leaf.
4. **Should wasting time excuse an early stop?** With `--yard 56`, the lap, Enter and t give "Your sample
   was too close to call. Use your time to sample more plants." If she first presses 1 another 28 times,
   she has the same sample, but her timing is "ran out", and she's told "That's bad luck, unless you
   favored some plants."

### Gaps that the owner has already accepted
- A mild bias passes. In "Hot spots" with `--yard 46`, walk the lap, and also turn leaf 2 wherever leaf 1
  has 5 aphids or more. Her average rises from 4.6 to 6.9, in a yard of 3.4, so she wrongly treats,
  with good coverage and good timing.
- The truth can lie outside the margin. In "Close call" with `--yard 53`, the lap gives 11.0, a margin
  of 2.0 and "Enough to decide", in a yard of 7.2.
- In a terminal that has shrunk to 79 columns, q ends a visit without asking.
