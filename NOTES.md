# Notes

## Rules that must always hold
1. A leaf has the same insects on it every time I look, for the whole visit.
2. A leaf that I check twice counts as one sample.
3. I never spend more than my time allowance, and I can still recommend when it has run out.
4. My recommendation is judged by the threshold that I was shown, against the whole yard's true counts.
5. Poor coverage and a wrong answer are reported separately, and neither affects the other.
6. Until I recommend, the screen tells me nothing about a leaf that I haven't turned.
7. The standard patterns walk the same yard as I did, with the same allowance and the same costs.
8. My coverage is good just when my leaves meet the standard on the menu, whatever insects they had
   and whatever I answered.
9. If I press q and then keep scouting, my visit is exactly as I left it.
10. Whether I've seen enough follows from my own leaves and the threshold alone, and the yard, the box
    and the review never disagree about it.
11. My timing is the same whatever I answer, and whatever is on the leaves that I didn't turn.
12. My margin never widens, and only a plant that I haven't sampled can narrow it.
13. If I take a step and then take it back, and turn no leaf in between, my visit and its review are
    just as if I had never taken it.
14. My lesson never contradicts the findings above it: I'm never told "That's good scouting" if I was
    early or late, and never told about my sample if I have none.

## Other rules
These are the ones that neither SPEC.md nor README.md gives.

### Yards
- Each new yard has the next number, and 0 follows 4294967295, the last that `--yard` accepts. Yards
  with one number differ from exercise to exercise.
- "Close call" has 25 minutes and a threshold of 8, and its yards are about 5% to 35% under or over
  that. The others' are about a fifth or more away from theirs.
- In "First walk", the plants by the gate are always made unlike the rest of the yard. In the other
  exercises they are in 40% of yards, and with those that differ by chance, the gate may mislead in
  about 60% to 75%.

### Walking and sampling
- u costs no time, and puts down the leaf in her hand, as a move does, even if it takes nothing back.
  A move that was refused isn't a step. A leaf that was refused doesn't stop u, and nor does a second
  look, whose 15 seconds stay spent, as after `1lh1u`. If u takes nothing back, she's told "You can't
  take back a step that led to a sample." if her route has steps, and "There's no step to take back."
  if it has none.
- "Time's up" is shown in place of any other notice, for as long as there's no time for another leaf.
  Nothing is recommended for her.

### Her sample
- Her notebook's average is her estimate. She doesn't type one. Walking past a plant doesn't sample it.
- Averages are rounded down to a tenth, and aphids per ladybug are rounded up.
- Her standing is the first that applies, by the rounded numbers that she sees: "Not covered yet" with
  poor coverage; "Aphids too close to call" if her average plus the margin reaches the threshold, and
  her average minus the margin doesn't; "Ladybugs too close to call" if her average reaches it, with
  16 to 25 aphids per ladybug, and so never with no ladybugs; or else "Enough to decide". A later leaf
  can undo that. She may recommend whatever it is, and every review gives the one that she ended with.
- She may recommend without turning a leaf. Her answer is judged as usual, and her coverage is poor.
  With no leaf, her notebook and her counts beside the true map say "- aphids a leaf" and "- ladybugs".

### The review
- The finding on uneven leaves names the block that gave most, and then the one that gave fewest, even
  if that's 0. It isn't shown if she turned no leaf.
- The three minutes before she's late keep running even if a later leaf undoes her having seen enough,
  since she could have stopped. Leaves are numbered as the notebook counts them, so a second look
  spends time, but has no number and doesn't start the three minutes again.
- Timing changes no lesson but those in README.md's table, and no lesson calls a sample fair or unlucky.
- "By the gate" turns every leaf of the nearest plants until its time is up. The other patterns space
  evenly along their routes as many leaves as they have time for. All are held to her standard for
  coverage.
- Reliability turns the same leaves in 100 fixed yards of the same exercise. It doesn't replay how she
  would have reacted to what she found.
- The true map shows the blocks' borders for both insects and under every route. Their marks differ
  from the legend's and the route's without color.

### Keys
- While q's question is open, keys other than y, n, Esc and Ctrl-C do nothing, and that includes q.
- ? does nothing in either box or in the review. Pasted text doesn't close the card.
- Keys do the same however quickly they're typed, so Alt with most keys counts as Esc and then that key.
  Alt with an arrow, Alt-[ and Alt-Shift-O do nothing, except to close the card as any key does.
- In a terminal that's smaller than 80 by 24, the visit is kept, and the keys for playing do nothing.
  An open card or question is kept too, but it's hidden, so q quits at once.
