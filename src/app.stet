// The state of the trainer, and how it moves from screen to screen. Nothing here draws.
import ./exercise { Exercise }
import ./outing { Outing, YardNumber }
import ./review { Review }
import ./threshold { Decision }
import ./visit { Visit }

pub type Screen = menu | walking(Outing) | reviewing(Review)

pub data App {
  screen: Screen = :menu,
  exercise: Exercise = :first_walk,
  next_yard_number: YardNumber,
  // The card hides `screen`, which keeps her place meanwhile.
  is_card_open: Bool = false,
}

pub fn App.new(first_yard_number: YardNumber) -> App { App { next_yard_number: first_yard_number } }

pub fn App.offers_card(self) -> Bool {
  match @screen {
    :menu => true
    :walking(current) => not current.is_deciding and not current.is_quitting
    :reviewing(_) => false
  }
}

// Begins the chosen exercise in a yard that she hasn't seen.
pub fn App.start(edit self) {
  claim @screen is :walking(begun)
    and begun.exercise == old @exercise
    and begun.yard_number == old @next_yard_number
    and identical(
      begun.visit,
      Visit.new(begun.exercise.grow(begun.yard_number), begun.exercise.allowance),
    )

  @screen = :walking(Outing.new(@exercise, @next_yard_number, @exercise.grow(@next_yard_number)))
  @next_yard_number = @next_yard_number +% 1
}

pub fn App.recommend(edit self, decision: Decision) {
  // Her recommendation is taken however little time is left, and it's her own visit that's judged.
  claim if old @screen is :walking(ended) {
    @screen is :reviewing(shown) and identical(shown, Review.new(ended, decision))
  }

  if @screen is :walking(ended) { @screen = :reviewing(Review.new(ended, decision)) }
}
