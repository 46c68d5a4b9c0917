# Scouting the Hop Yard

A full-screen terminal trainer for new crop scouts. Aphids and ladybugs are hidden in patches around
a yard of hops. You walk the rows and turn over leaves against a time allowance, and then recommend
treating, waiting or returning.

The review says whether your answer was right and, separately, whether you covered the yard. It sets
your route and estimate beside the truth and five standard walking patterns, and shows how often each
route would work in a hundred other yards.

## Running it
It needs a terminal of at least 80 by 24.

    stet build
    tmp/main             # a yard chosen at random
    tmp/main --yard 5    # the same yard for everyone who picks the same exercise

| Screen | Keys |
|-|-|
| Menu | Up and Down choose an exercise, and Enter starts it. |
| Yard | The arrows, or h j k l, walk. Space turns the next leaf, and 1 to 4 turn that leaf. Enter asks for your recommendation. |
| Recommendation | t treats, w waits, r returns, and Esc goes back to the yard. |
| Review | Tab switches between the findings and the true map. On the map, Up and Down choose a route, and b switches between aphids and ladybugs. n starts a new yard, and m opens the menu. |

q quits from anywhere. Nothing is saved.

## What's proved
These hold for every yard and every walk:
- A leaf has the same insects for the whole visit, and turning it gives exactly those.
- A leaf counts once in your sample however often you check it, and none that you turn is left out.
- A step or a leaf is allowed just when there's time for it and the fence isn't in the way. You never
  spend more than the allowance, and an action that's refused changes nothing. Where the fence is, and
  what each action costs, are only tested.
- Your answer is right just when it's what the exercise's threshold calls for, given the totals of
  the whole yard. Your sample has no say in that.
- The rounded average and ladybug ratio never fall on the other side of the threshold from the exact ones.
- Coverage is good just when the sampled leaves meet the standard on the menu. Your answer and the
  insects have no say in that. Which plants are in a block, or beside the fence, is only tested.
- Walking a standard pattern leaves the yard and the allowance as they were given, under the same
  limit on time. That the review gives it yours is only tested.

## What's only tested
- The screens and the keys: that they show those results and state the threshold that's used, give
  away nothing about an unturned leaf, and let you recommend after the time is up.
- Growing yards: they're patchy, repeat by number, and need each answer about equally often.
- The patterns' routes, and the reliability scores.

Indexes and arithmetic that the compiler couldn't prove safe are checked at run time.
NOTES.md has the open questions, and the rules that SPEC.md leaves out.
