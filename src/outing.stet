// An exercise that's under way: the visit, and what the screen has to remember about it.
import ./exercise { Exercise }
import ./layout { Direction, LeafNumber, Leaf }
import ./visit { Refusal, Sample, Visit }
import ./yard { Yard }

// The number of a yard that she can walk, and can ask for again with --yard.
pub type YardNumber = u32

// What came of her last action.
pub type Notice =
  | arrived
  | walked
  | turned(Sample)
  | turned_again(Sample)
  | no_leaf_left
  | refused(Refusal)

pub type Outing {
  pub readonly exercise: Exercise,
  pub readonly yard_number: YardNumber,
  pub readonly visit: Visit,
  pub readonly notice: Notice = :arrived,
  pub is_deciding: Bool = false,
}
  claim @visit.allowance == @exercise.allowance
  // The leaf in her hand is one that she has turned, with the insects that she wrote down.
  claim if @notice is :turned(sample) | :turned_again(sample) { @visit.samples.has(sample) }

pub fn Outing.new(chosen: Exercise, yard_number: YardNumber, take hidden: Yard) -> Outing {
  Outing { exercise: chosen, yard_number, visit: Visit.new(hidden, chosen.allowance) }
}

pub spec fn Outing.continues(self, earlier: Outing) -> Bool {
  @exercise == earlier.exercise
    and @yard_number == earlier.yard_number
    and @visit.continues(earlier.visit)
}

// The leaf that she has just turned over, if that was her last action.
pub fn Outing.leaf_in_hand(self) -> Sample? {
  if @notice is :turned(sample) | :turned_again(sample) { sample } else { none }
}

pub fn Outing.walk(edit self, direction: Direction) {
  claim @continues(old self)

  @notice = :walked
  @visit.walk(direction) catch refusal { @notice = :refused(refusal) }
}

pub fn Outing.turn_leaf(edit self, number: LeafNumber) {
  claim @continues(old self)

  // She's told that she has checked a leaf before just when it adds nothing to her sample.
  claim if @notice is :turned(_) { @visit.samples.size == (old self).visit.samples.size + 1 }
  claim if @notice is not :turned(_) { @visit.samples == (old self).visit.samples }

  leaf = Leaf { plant: @visit.position, number }
  is_new = @visit.seen_on(leaf) is none
  insects = @visit.turn_leaf(number) catch refusal {
    @notice = :refused(refusal)
    return
  }

  sample = Sample { leaf, insects }
  @notice = if is_new { :turned(sample) } else { :turned_again(sample) }
}

pub fn Outing.turn_next_leaf(edit self) {
  claim @continues(old self)

  if @visit.next_unturned_leaf() is some(leaf) {
    @turn_leaf(leaf.number)
  } else {
    @notice = :no_leaf_left
  }
}
