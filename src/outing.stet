// An exercise that's under way: the visit, and what the screen has to remember about it.
import ./exercise { Exercise }
import ./layout { Direction, LeafNumber, Leaf }
import ./visit { Refusal, Sample, Visit }

// What came of her last action.
pub type Notice =
  | arrived
  | walked
  | turned(Sample)
  | turned_again(Sample)
  | no_leaf_left
  | refused(Refusal)

pub data Outing {
  exercise: Exercise,
  yard_number: Int,
  visit: Visit,
  notice: Notice = :arrived,
  is_deciding: Bool = false,
}

pub fn Outing.new(chosen: Exercise, yard_number: Int) -> Outing {
  Outing {
    exercise: chosen,
    yard_number,
    visit: Visit.new(chosen.grow(yard_number), chosen.allowance),
  }
}

// The leaf that she has just turned over, if that was her last action.
pub fn Outing.leaf_in_hand(self) -> Sample? {
  if @notice is :turned(sample) | :turned_again(sample) { sample } else { none }
}

pub fn Outing.walk(edit self, direction: Direction) {
  @notice = :walked
  @visit.walk(direction) catch refusal { @notice = :refused(refusal) }
}

pub fn Outing.turn_leaf(edit self, number: LeafNumber) {
  leaf = Leaf { plant: @visit.position, number }
  is_new = @visit.seen_on(leaf) is none
  insects = @visit.turn_leaf(number) catch refusal {
    @notice = :refused(refusal)
    return
  }

  sample = Sample { leaf, insects }
  @notice = if is_new { :turned(sample) } else { :turned_again(sample) }
}

pub fn Outing.turn_next_leaf(edit self) {
  if @visit.next_unturned_leaf() is some(leaf) {
    @turn_leaf(leaf.number)
  } else {
    @notice = :no_leaf_left
  }
}
