stet 55 sha384:26ddffcae810c9e652173bd82c143449b901fbec22662ef3d37be99e9c436ea6b13803723d2f2c6d0cbd96cded67af8a

// All that this program may access. If its code needs more, stet check says what to add.
limits src/main.stet
  may run nothing

  // Each of these could give away a leaf that she hasn't turned, so no screen is listed.
  only src/verdict, src/review, src/patterns may use src/visit.Visit.true_yard
  only src/outing, src/patterns may use src/visit.Visit.turn_leaf
  only src/exercise may use src/growth.grow
  only src/app, src/trials may use src/exercise.Exercise.grow
  only src/review may use src/verdict.judge
  only src/app may use src/review.Review.new

  // No other screen may turn a leaf, even in a copy of her visit.
  only src/outing, src/walk_view may use src/outing.Outing.turn_leaf
  only src/walk_view may use src/outing.Outing.turn_next_leaf
