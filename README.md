# Scouting the Hop Yard

A full-screen terminal trainer for new crop scouts. Aphids and ladybugs are hidden in patches around
a yard of hops. You walk the rows and turn over leaves against a time allowance, and then recommend
treating, waiting or returning.

Your notebook gives a margin around your average, which narrows as you sample more plants. "First walk"
also shows your standing, which says whether you've seen enough. In the other four exercises you judge
that for yourself, and in "Close call" every yard is near the threshold.

The review says separately whether your answer was right, whether you covered the yard, and whether you
stopped at the right time. It sets your route and estimate beside the truth and five standard walking
patterns, and shows how often each route would work in a hundred other yards.

## Its limits
The thresholds, the times and the standard for coverage are for teaching. They aren't advice for a
real yard.

The margin is the aphid threshold divided by the square root of the number of different plants that
you've sampled. It's a rule of thumb for teaching. The truth may lie outside it, and a scout who has
seen enough can still be wrong.

Coverage is judged by where your leaves were: two plants or more in each of the eight blocks, no block
with more than twice as many leaves as another, and at most half from beside the fence. That can't
tell why you chose them. So a mild bias still passes, such as turning one more leaf wherever the first
is bad, and a few sound walks fail, such as one that happens to take five leaves from one block and
two from another. Plants bunched where blocks meet can pass for good coverage too.

Aphids are thicker away from the fence, so even the standard patterns that cover the yard are biased.
On average, "Two rows" counts about a fifth too many aphids, and "Zigzag (W)" about a tenth.

Timing can't tell how you spent your time, so idling can earn a kinder lesson. If your sample is too
close to call and you stop early, you're told to sample more. If you first run the clock down by checking
one leaf again and again, the same sample and a right answer can be called good scouting.

## Running it
It needs a terminal of at least 80 by 24.

    stet build
    tmp/main             # a yard chosen at random
    tmp/main --yard 5    # the same yard for everyone who picks the same exercise

| Screen | Keys |
|-|-|
| Menu | Up and Down choose an exercise, and Enter starts it. |
| Yard | The arrows, or h j k l, walk, and u takes back a step. Space turns the next leaf, and 1 to 4 turn that leaf. Enter asks for your recommendation. |
| Recommendation | t treats, w waits, r returns, and Esc goes back to the yard. |
| Review | Tab switches between the findings and the true map. On the map, Up and Down choose a route, and b switches between aphids and ladybugs. n starts a new yard, and m opens the menu. |

A step that you take back leaves your route, and you have its time again, even after "Time's up". You
can go back as far as the plant where you last sampled a new leaf. Leaves can't be taken back.

On the menu or in the yard, ? shows a card that explains the margin, the standings, timing and coverage.
It costs no time, and any key but Ctrl-C just closes it.

Anywhere else q quits, but once you've spent time on a visit it asks first: y quits, and n or Esc keeps
scouting. Ctrl-C never asks, and nor does q in a terminal that's too small. Nothing is saved.

## What's proved
These hold for every exercise, yard and walk. They're about what the trainer works out. Which key does
what, and the words, numbers and marks that reach the screen, are only tested.

Walking and sampling:
- A leaf has the same insects for the whole visit, and turning it gives exactly those.
- A leaf counts once in your sample however often you check it, and none that you turn is left out.
- A step takes 5 seconds along a row or 8 across, and a leaf takes 15. Each is allowed just when
  there's time for it and the fence isn't in the way, and one that's refused changes nothing. You
  never spend more than the exercise's allowance.
- Asking for a step or a leaf takes just that one. Asking for the next leaf turns one that you haven't
  turned on this plant, or costs nothing if there's none.
- Any step can be taken back at once, and your visit is then exactly as it was before the step, so
  it's judged the same.
- Taking back a step removes just your last one, and gives back just its 5 or 8 seconds. You can take
  back every step since you last turned a new leaf, but none from before that. So you've always paid
  for each sample, and for a walk from the gate that reaches them all.
- Until you recommend, no key changes your yard or exercise, or takes away a sample or a step that led
  to one. The only time that you can get back is that of a step that leaves your route.

The card and quitting:
- Opening the card, reading it and closing it change nothing else, so they cost no time.
- Being asked whether to quit leaves your visit exactly as it was, with the recommendation box open if
  it was open, whatever you type meanwhile.
- Once you've spent time, the yard's screen and its boxes only quit if they have asked and you press
  y. That q asks there, and doesn't quit at once as it does elsewhere, is only tested.

Your answer and your coverage:
- A recommendation is reviewed however little time is left. It's right just when it's what the
  exercise's threshold calls for, given the totals of the whole yard. Your sample has no say in that.
- The yard's screen, the recommendation box, the review's answer and both maps are all given that same
  threshold to show. For the menu and the review's table, that's only tested.
- The rounded average and ladybug ratio never fall on the other side of the threshold from the exact ones.
- Coverage is good just when your leaves meet the standard under "Its limits", and each fault is found
  just when it's there. Your answer and the insects have no say in that. An uneven sample is put down
  to the blocks that gave most and fewest, with their true counts, and ties go to the earlier letter.
- A sample with good coverage has a leaf from the block farthest from the gate, and at most two fifths
  of its leaves from the gate's block and the next, E and F.

Whether you've seen enough:
- Your margin follows the formula under "Its limits", rounded up to a tenth. Another leaf never widens
  it, and one from a plant that you've sampled leaves it as it was.
- Your standing is the first on the card that applies, given just your own leaves and the threshold.
  It's "Not covered yet" just when the review calls your coverage poor. It's never "Enough to decide"
  while an average within your margin is on the other side of the threshold.
- Your timing is the first on the card that applies, given just your own leaves, your clock and the
  threshold. If you're late, it names the leaf with which you had first seen enough, and the time since.
  Your answer and the leaves that you didn't turn have no say in it.
- The yard's screen, the recommendation box and the review get the same margin and standing from the
  same leaves.

The review:
- The standard patterns walk your yard, with your whole allowance. They start at the gate, move a
  plant at a time, sample only where they've stood, and get no step or leaf for less than you do.
  That they follow their routes and use their time is only tested.
- Looking through the review changes none of its findings.

Your lesson:
- It never says "That's good scouting" if you were early or late.
- It calls your answer a guess just when you turned no leaf, and then says nothing of your sample.
- You get a lesson from the table below just when you covered the yard and gave the answer that your
  sample pointed to. That the review works out correctly which answer that was is only tested.
- It only says to sample more when your sample was too close to call, with three minutes or more left.
  It only says that your time ran short when your sample was too close to call, with less than that.
- It never says that your sample misled you unless you had seen enough at some point in your visit.

| Your timing | With a right answer | With a wrong answer |
|-|-|-|
| Good | Good scouting | Your sample misled you |
| Late | You went on too long | Your sample misled you |
| Early | Sample more | Sample more |
| Ran out | Good scouting | Your time ran short |

The proofs are about calls that return, and don't rule out a panic. Indexes and arithmetic that the
compiler couldn't prove safe are checked at run time, and so is that a pattern stays inside the fence.

## What the compiler enforces
The yard's screen, with its boxes and all that they call, never fetches the whole yard, totals it or
grows it again. Only its handler for keys looks at a leaf, and that can't draw. package.stet also
lists the modules that may grow, fetch or judge a yard, and no screen is among them. This isn't a
proof that nothing leaks. For example, only tests would stop the outer view from reviewing a copy of
your visit early.

## What's only tested
- That the screens give away nothing about an unturned leaf. The same keys are typed in two yards
  that share only the turned leaves, and have different numbers, and the screens have to match.
- That the screens show the results above, and let you recommend after the time is up. Whole visits
  in all five exercises are compared with a plain version of the rules, in src/plain.tests.
- That u takes back a step only in the yard, the words of its notices, and that the map and the
  review's pages show no trace of that step.
- That no screen gives a count of your insects before your first leaf.
- That the review gets your answer, route, leaves and clock just as they were when you recommended.
- Reliability: in how many of 100 other yards a route's leaves point to the right answer.
- Each exercise's threshold and allowance.
- Growing yards: they're patchy, repeat by number, keep their distance from the threshold, need each
  answer about equally often, and have a misleading gate as often as they should.
- That the first four exercises keep the yards, patterns and reliability that they had before.
- That the true map shows the blocks' borders, as double lines that hide no plant and no route.
- The patterns' routes, and that you can copy each by hand and get its row of the table.
- How far "Two rows" and "Zigzag (W)" overcount, on average.
- That keys do the same however quickly you type them.
- Taking over the terminal, and putting it back.

NOTES.md has the rules that must always hold, and the finer rules that this page leaves out.
