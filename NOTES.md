# Notes

## Open questions about the spec
- Should wasting time still earn a kinder lesson in these two cases? For now it does, as the owner asked
  for every other lesson to stay. In each, she'd be told that her sample was too close to call if she
  hadn't idled. "The lap" is `kkl1lll1lll1lll1lll1lll1lll1lll1kkk1hhh1hhh1hhh1hhh1hhh1hhh1hhh1`.
  - She runs out, and is right. In "First walk" with `--yard 5`, the lap, 1 another 28 times, Enter and
    t give "That's good scouting".
  - A leaf undoes her having seen enough, and she idles until she's late. In "Close call" with
    `--yard 76`, the lap, 2, 1 another 12 times, Enter and t give "Your sample misled you".

## Rules that must always hold
1. A leaf has the same insects on it every time I look, for the whole visit.
2. A leaf that I check twice counts as one sample.
3. I never spend more than my time allowance, and I can still recommend when it has run out.
4. My recommendation is judged by the threshold that I was shown, against the whole yard's true counts.
5. Poor coverage and a wrong answer are reported separately, and neither affects the other.
6. Until I recommend, the screen tells me nothing about a leaf that I haven't turned.
7. The standard patterns walk the same yard as I did, with the same allowance and the same costs.
8. My coverage is good just when my leaves meet the standard on the menu, whatever insects they had
   and whatever I answered.
9. If I press q and then keep scouting, my visit is exactly as I left it.
10. Whether I've seen enough follows from my own leaves and the threshold alone, and the yard, the box
    and the review never disagree about it.
11. My timing is the same whatever I answer, and whatever is on the leaves that I didn't turn.
12. My margin never widens, and only a plant that I haven't sampled can narrow it.
13. If I take a step and then take it back, my visit and its review are just as if I had never taken it.
14. My lesson never contradicts the findings above it: I'm never told "That's good scouting" if I was
    early or late, and never told about my sample if I have none.

## Other rules
- A yard has 8 rows of 24 plants, with 4 leaves in reach on each. The gate is at the southwest corner.
- A step takes 5 seconds along a row or 8 across, and a leaf takes 15. A second look takes 15 again.
- Only her actions spend the clock, so thinking is free.
- In the yard, u takes back her last step: it leaves her route, and she has its 5 or 8 seconds again.
  u costs no time, and works after "Time's up". A move that was refused isn't a step.
- She can take back steps as far as the plant where she last sampled a new leaf, or the gate if she has
  none. A leaf that was refused doesn't stop her, and nor does a second look, whose 15 seconds stay spent.
  The owner has settled both that a new leaf stops her and that a second look doesn't.
- If u takes nothing back, she's told "You can't take back a step that led to a sample." if her route has
  steps, and "There's no step to take back." if it has none.
- u puts down the leaf in her hand, as a move does, even if there's no step to take back.
- "Time's up" is shown in place of any other notice, for as long as there's no time for another leaf.
  Nothing is recommended for her. The owner has settled that it keeps its words, with no mention of u.
- Wait is right under the threshold. At or over it, Return is right with enough ladybugs, and Treat
  without. Return never means "I'm not sure".
- A count that's exactly on the threshold has reached it. One ladybug per 20 aphids is enough.
- The thresholds, the times and the standard for coverage are for teaching, and not for a real yard.
- Her estimate is the average of her leaves. She doesn't type one.
- Averages are rounded down to a tenth, and aphids per ladybug are rounded up.
- Coverage is good if each of the 8 blocks has two sampled plants or more, no block gave more than
  twice as many leaves as another, and at most half of the leaves came from beside the fence. The
  patterns are held to that too. Walking past a plant doesn't sample it.
- The finding on uneven leaves names the block that gave most, and then the one that gave fewest, even
  if that's 0. Ties go to the earlier letter. It isn't shown if she turned no leaf.
- She may recommend without turning a leaf. Her answer is judged as usual, and her coverage is poor.
  Whatever she answered, her lesson is that it was a guess.
- With no leaf, her notebook and her counts beside the true map say "- aphids a leaf" and "- ladybugs".
- Her margin is the aphid threshold over the square root of the number of different plants that she has
  sampled, rounded up to a tenth. The notebook, the box and the review's findings give it.
- Her standing is the first that applies, by the rounded numbers that she sees: "Not covered yet" with
  poor coverage; "Aphids too close to call" if her average plus the margin reaches the threshold, and
  her average minus the margin doesn't; "Ladybugs too close to call" if her average reaches it, with
  16 to 25 aphids per ladybug; or else "Enough to decide". A later leaf can undo that.
- A sample with no ladybugs is never too close to call on ladybugs.
- Only "First walk" shows her standing in the yard and the box. Every review gives the one that she
  ended with. She may recommend whatever it is.
- Her timing is the first that applies: late if she spent over three minutes after the leaf with which
  she had first seen enough; good if she has seen enough as she recommends; early with three minutes or
  more left; or else "ran out". Leaves are numbered as the notebook counts them, so a second look
  spends time, but has no number and doesn't start the three minutes again.
- The three minutes run from the leaf with which she had first seen enough, even if a later leaf undoes
  that, since she could have stopped there. The owner has settled this.
- If she's early, she's told that her sample was too close to call, in place of "That's good scouting"
  or "Your sample misled you".
- If she's late, she's told that she went on too long, in place of "That's good scouting".
- If her timing is "ran out", she's told that her time ran short and her sample was still too close to
  call, in place of "Your sample misled you". Timing changes no other lesson.
- "Close call" has 25 minutes and a threshold of 8, and its yards are about 5% to 35% under or over
  that. The others' are about a fifth or more away from theirs, so a fair sample is usually right.
- If she covers the yard and follows a sample that misleads her, the answer is still wrong. If her
  timing is good or late, the review says that it can be chance, or where she chose to sample. It never
  calls a sample fair or unlucky.
- In "First walk", the plants by the gate are always made unlike the rest of the yard. In the other
  exercises they are in 40% of yards, and with those that differ by chance, the gate may mislead in
  about 60% to 75%.
- "By the gate" turns every leaf of the nearest plants until its time is up. The other patterns
  space evenly along their routes as many leaves as they have time for.
- Reliability turns the same leaves in 100 fixed yards of the same exercise. It doesn't replay how she
  would have reacted to what she found.
- Each new yard has the next number, and 0 follows 4294967295, the last that `--yard` accepts.
- Yards with one number differ from exercise to exercise.
- The true map shows the blocks' borders, for both insects and under every route. Their marks differ
  from the legend's and the route's without color. They hide no plant, and a route shows over them.
- Once she has spent any time, q in the yard or in the recommendation box asks before it quits. y quits,
  and n or Esc puts her back where she was. While it asks, other keys do nothing, and nor does q.
- q quits at once on the menu, in the review, before she has spent any time, and in a terminal that's
  too small, even one that shrank while it was asking. Ctrl-C always does.
- ? shows the card on the menu and in the yard, and does nothing in either box or in the review. The
  card costs no time. Any key but Ctrl-C, even q, closes it and does nothing else. Pasted text doesn't.
- Keys do the same however quickly they're typed, so Alt with a key counts as Esc and then that key.
- In a terminal that's smaller than 80 by 24, the visit is kept, and the keys for playing do nothing.
  An open card is kept too, but it's hidden, so q quits.
