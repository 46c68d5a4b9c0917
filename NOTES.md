# Notes

## Open questions about the spec
- **When is "return" the right answer?** SPEC.md names three recommendations and one threshold. Here
  the stated threshold has two parts, so each yard has one right answer. Wait if the yard averages
  fewer aphids a leaf than the threshold. At or above it, return if the ladybugs are numerous enough
  to catch up, and otherwise treat. "Return" is not accepted as a way to say "I'm not sure".
- **What is her estimate?** It's the average of the leaves that she turned. She doesn't type one.
- **Is the allowance real time?** No. Only walking and turning leaves spend it, so thinking is free.
- **Are the numbers right for a real yard?** The thresholds, the times and the standard for coverage
  were chosen for teaching. No agronomist has checked them.

## Rules that must always hold
1. A leaf has the same insects on it every time I look, for the whole visit.
2. A leaf that I check twice counts as one sample.
3. I never spend more than my time allowance, and I can still recommend when it has run out.
4. My recommendation is judged by the threshold that I was shown, against the whole yard's true counts.
5. Poor coverage and a wrong answer are reported separately, and neither affects the other.
6. Until I recommend, the screen tells me nothing about a leaf that I haven't turned.
7. The standard patterns walk the same yard as I did, with the same allowance and the same costs.
