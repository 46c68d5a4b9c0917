# Scouting the Hop Yard

This is a full-screen terminal trainer for new crop scouts. A new scout tends to inspect the plants
nearest the gate, and judge the whole field by them. The trainer teaches you to sample all of a field,
and to stop when you've seen enough.

Aphids, and the ladybugs that eat them, are hidden in patches around a yard of hops. You walk the rows
and turn over leaves against a time allowance, and then tell the grower what to do. A review shows you
what was really there.

## A first visit
You need a terminal of at least 80 by 24. Build the trainer, and start it in yard 5:

    stet build
    tmp/main --yard 5

1. Press Enter to start "First walk". You're the @, just inside the gate.
2. Type `kkl1lll1lll1lll1lll1lll1lll1lll1` to sample eight plants along one row. The letter k walks
   north, the letter l walks east, and the digit 1 turns a plant's first leaf.
3. Type `kkk1hhh1hhh1hhh1hhh1hhh1hhh1hhh1` to come back west along another row. You've now covered the
   yard, but your notebook says "Ladybugs too close to call".
4. Type `kl1` to sample one more plant. Your notebook now says "Enough to decide".
5. Press Enter, and then t, to recommend treating. The review says:

```
Review of First walk, yard 5
Answer: right   You said Treat, as the threshold does.
                Threshold: 8 aphids a leaf, 1 ladybug per 20 aphids
                The yard:  12.3 aphids a leaf, 1 ladybug per 41 aphids
                You found: 11.8 aphids a leaf, 1 ladybug per 26 aphids

Coverage: good  You sampled every block, and leaned on none.
Timing: good    You had seen enough, and stopped with 9:17 left.
                Margin 2.0, from 17 plants. Enough to decide.

That's good scouting: you covered the yard, and followed your sample.

Route       Leaves  Aphids a leaf (│ is 8)   Points to  Coverage   Reliability
The truth      768  12.3 ■■■■■■│■■■          Treat
Your walk       17  11.8 ■■■■■■│■■           ✓ Treat    ✓ good      100 of 100
By the gate     65   2.3 ■     │             ✗ Wait     ✗ poor        0 of 100
Fence line      49   6.2 ■■■■  │             ✗ Wait     ✗ poor       70 of 100
Diagonal        60   9.4 ■■■■■■│■            ✓ Treat    ✗ poor       69 of 100
Two rows        55  15.3 ■■■■■■│■■■■■        ✓ Treat    ✓ good       95 of 100
Zigzag (W)      49  12.2 ■■■■■■│■■■          ✓ Treat    ✓ good       89 of 100
Reliability is how often the same leaves point the right way in other yards.
```

Press Tab to see where the insects really were, and q to quit.

## How to play
Everyone who gives the same `--yard` and picks the same exercise gets the same yard. Without `--yard`,
one is chosen at random. Nothing is saved.

| Screen | Keys |
|-|-|
| Menu | Up and Down choose an exercise, and Enter starts it. |
| Yard | The arrows, or h j k l, walk, and u takes back a step. Space turns the next leaf, and 1 to 4 turn that leaf. Enter asks for your recommendation. |
| Recommendation | t treats, w waits, r returns, and Esc goes back to the yard. |
| Review | Tab switches between the findings and the true map. On the map, Up and Down choose a route, and b switches between aphids and ladybugs. n starts a new yard, and m opens the menu. |

On the menu or in the yard, ? shows a card that explains the margin, the standings, timing and coverage.
It costs no time, and any key but Ctrl-C just closes it.

Anywhere else q quits, but during a visit on which you've spent time it asks first: y quits, and n or
Esc keeps scouting. Ctrl-C never asks, and nor does q in a terminal that's too small.

### Walk and sample
There are five exercises, and the menu gives each one's time allowance and threshold. A yard has 8 rows
of 24 plants, with 4 leaves in reach on each, and its gate is at the southwest corner.

The clock only runs when you act. A step takes 5 seconds along a row or 8 across, and a leaf takes 15.
A second look at a leaf takes as long again, but the leaf still counts as one sample.

A step that you take back leaves your route, and you have its time again, even after "Time's up". You
can go back as far as the plant where you last sampled a new leaf, or the gate if you have none. Leaves
can't be taken back.

The map divides the yard into eight blocks, A to H. Your **coverage** is good if you sample two plants
or more in each block, no block gives more than twice as many leaves as another, and at most half of
your leaves come from beside the fence.

### Decide when you've seen enough
Your notebook gives the average of your leaves, and a **margin** around it. The margin is the aphid
threshold divided by the square root of the number of different plants that you've sampled, so it
narrows as you sample more plants.

Your **standing** says whether you've seen enough. You have once your coverage is good, and neither the
aphids nor the ladybugs are too close to call. "First walk" shows your standing in the yard and as you
recommend. In the other exercises you judge that for yourself, and in "Close call" every yard is near
the threshold.

### Recommend
The right answer depends on the whole yard, and not on your sample.
- **Wait** is right if the yard's average is under the threshold.
- **Return** is right if it's at or over the threshold, with at least one ladybug per 20 aphids. It means
  that you'll come back to see if the ladybugs have caught up, and never "I'm not sure".
- **Treat** is right if it's at or over the threshold, with fewer ladybugs than that.

### Read the review
The review says separately whether your answer was right, whether you covered the yard, and whether you
stopped at the right time. Your **timing** is late if you went on for over three minutes after you had
first seen enough. Otherwise it's good if you've seen enough as you recommend. If you haven't, you're
early with three minutes or more left, and you ran out with less.

A **lesson** follows those findings. If you covered the yard and gave the answer that your sample pointed
to, it's one of these:

| Your timing | With a right answer | With a wrong answer |
|-|-|-|
| Good | Good scouting | Your sample misled you |
| Late | You went on too long | Your sample misled you |
| Early | Sample more | Sample more |
| Ran out | Good scouting | Your time ran short |

The review then sets your route and average beside the truth and five standard walking patterns. A
route's **reliability** is how often its leaves point to the right answer in 100 other yards.

## Its limits
The thresholds, the times and the standard for coverage are for teaching. They aren't advice for a
real yard.

The margin is a rule of thumb. The truth may lie outside it, and a scout who has seen enough can still
be wrong.

Coverage is judged by where your leaves were, which can't tell why you chose them. So a mild bias still
passes, such as turning one more leaf wherever the first is bad, and a few sound walks fail, such as one
that happens to take five leaves from one block and two from another. Plants bunched where blocks meet
can pass for good coverage too.

Aphids are thicker away from the fence, so even the standard patterns that cover the yard are biased.
On average, "Two rows" counts about a fifth too many aphids, and "Zigzag (W)" about a tenth.

Timing can't tell how you spent your time, so idling can earn a kinder lesson. If your sample is too
close to call and you stop early, you're told to sample more. If you first run the clock down by checking
one leaf again and again, the same sample and a right answer can be called good scouting.

## What's proved
These hold for every exercise, yard and walk. They're about what the trainer works out, and not about
how it's drawn. They cover calls that return, and don't rule out a panic. Indexes and arithmetic that the
compiler couldn't prove safe are checked at run time, and so is that a pattern stays inside the fence.

### Walking and sampling
- A leaf has the same insects for the whole visit, and turning it gives exactly those.
- A leaf counts once in your sample however often you check it, and none that you turn is left out.
- A step takes 5 seconds along a row or 8 across, and a leaf takes 15. Each is allowed just when
  there's time for it and the fence isn't in the way, and one that's refused changes nothing. You
  never spend more than the exercise's allowance.
- Asking for a step or a leaf takes just that one. Asking for the next leaf turns one that you haven't
  turned on this plant, or costs nothing if there's none.
- Any step can be taken back at once, and your visit is then exactly as it was before the step, so
  it's judged the same.
- Taking back a step removes just your last one, and gives back just its 5 or 8 seconds. You can take
  back every step since you last turned a new leaf, but none from before that. So you've always paid
  for each sample, and for a walk from the gate that reaches them all.
- Until you recommend, no key changes your yard or exercise, or takes away a sample or a step that led
  to one. The only time that you can get back is that of a step that leaves your route.

### The card and quitting
- Opening the card, reading it and closing it change nothing else, so they cost no time.
- Being asked whether to quit leaves your visit exactly as it was, with the recommendation box open if
  it was open, whatever you type meanwhile.
- Once you've spent time, the yard's screen and its boxes only quit if they have asked and you press y.

### Your answer and your coverage
- A recommendation is reviewed however little time is left. It's right just when it's what the
  exercise's threshold calls for, given the totals of the whole yard. Your sample has no say in that.
- The yard's screen, the recommendation box, the review's answer and both maps are all given that same
  threshold to show.
- The rounded average and ladybug ratio never fall on the other side of the threshold from the exact ones.
- Coverage is good just when your leaves meet the standard above, and each fault is found
  just when it's there. Your answer and the insects have no say in that. An uneven sample is put down
  to the blocks that gave most and fewest, with their true counts, and ties go to the earlier letter.
- A sample with good coverage has a leaf from the block farthest from the gate, and at most two fifths
  of its leaves from the gate's block and the next, E and F.

### Whether you've seen enough
- Your margin follows the formula above, rounded up to a tenth. Another leaf never widens
  it, and one from a plant that you've sampled leaves it as it was.
- Your standing is the first on the card that applies, given just your own leaves and the threshold.
  It's "Not covered yet" just when the review calls your coverage poor. It's never "Enough to decide"
  while an average within your margin is on the other side of the threshold.
- Your timing is the first on the card that applies, given just your own leaves, your clock and the
  threshold. If you're late, it names the leaf with which you had first seen enough, and the time since.
  Your answer and the leaves that you didn't turn have no say in it.
- The yard's screen, the recommendation box and the review get the same margin and standing from the
  same leaves.

### The review
- The standard patterns walk your yard, with your whole allowance. They start at the gate, move a
  plant at a time, sample only where they've stood, and get no step or leaf for less than you do.
- Looking through the review changes none of its findings.

### Your lesson
- It never says "That's good scouting" if you were early or late.
- It calls your answer a guess just when you turned no leaf, and then says nothing of your sample.
- You get a lesson from the table above just when you covered the yard and gave the answer that the
  review says your sample pointed to.
- It only says to sample more when your sample was too close to call, with three minutes or more left.
  It only says that your time ran short when your sample was too close to call, with less than that.
- It never says that your sample misled you unless you had seen enough at some point in your visit.

## What the compiler enforces
The yard's screen, with its boxes and all that they call, never fetches the whole yard, totals it or
grows it again. Only its handler for keys looks at a leaf, and that can't draw. package.stet also
lists the modules that may grow, fetch or judge a yard, and no screen is among them. This isn't a
proof that nothing leaks. For example, only tests would stop the outer view from reviewing a copy of
your visit early.

## What's only tested
Tests check the following on chosen and generated visits, but nothing proves them.

### The screens
- The screens give away nothing about an unturned leaf. The same keys are typed in two yards that share
  only the turned leaves, and have different numbers, and the screens have to match.
- The words, numbers and marks on the screens are what the trainer worked out. Whole visits in all five
  exercises are compared with a plain version of the rules, in src/plain.tests.
- The menu and the review's table state the threshold by which you're judged.
- No screen gives a count of your insects before your first leaf.
- The map and the review show no trace of a step that you took back.
- The true map shows the blocks' borders, as double lines that hide no plant and no route.

### The keys and the terminal
- Each key does what this page says, however quickly you type. You can still press Enter and recommend
  after the time is up, and u takes back a step only in the yard.
- Once you've spent time, q asks in the yard and the recommendation box, and doesn't quit at once.
- The trainer takes over the terminal, and puts it back.

### The review
- The review gets your answer, route, leaves and clock just as they were when you recommended.
- It works out correctly which answer your sample pointed to, and each route's reliability.
- The patterns follow their routes and use their time. You can copy each by hand and get its row of
  the table.
- "Two rows" and "Zigzag (W)" overcount by about as much as "Its limits" says.

### The exercises and their yards
- Each exercise has its own threshold and allowance.
- Yards are patchy, repeat by number, keep their distance from the threshold, need each answer about
  equally often, and have a misleading gate as often as they should.
- In every exercise but "Close call", twenty yards, the patterns and their reliability match recorded
  figures, so that a class can go on comparing its walks.

## Working on it
`stet prove --thorough` checks the proofs, and `stet test --thorough --scripts` runs the tests. AGENTS.md
says where things are in the code.

NOTES.md has the rules that must always hold, and the finer rules that this page leaves out.
