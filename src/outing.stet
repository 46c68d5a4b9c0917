// An exercise that's under way: the visit, and what the screen has to remember about it.
import ./exercise { Exercise }
import ./layout { Direction, LeafNumber, Leaf }
import ./visit { Refusal, Sample, Visit, step_time }
import ./yard { Yard }

// The number of a yard that she can walk, and can ask for again with --yard.
pub type YardNumber = u32

// What came of her last action.
pub type Notice =
  | arrived
  | walked
  | took_back_step
  | no_step_left
  | step_kept
  | turned(Sample)
  | turned_again(Sample)
  | no_leaf_left
  | refused(Refusal)

pub type Outing {
  pub readonly exercise: Exercise,
  pub readonly yard_number: YardNumber,
  pub readonly visit: Visit,
  pub readonly notice: Notice = :arrived,
  pub is_deciding: Bool = false,
  // Whether she's being asked if she means to quit. `is_deciding` keeps her place meanwhile.
  pub is_quitting: Bool = false,
}
  claim @visit.allowance == @exercise.allowance
  // The leaf in her hand is one that she has turned, with the insects that she wrote down.
  claim if @notice is :turned(sample) | :turned_again(sample) { @visit.samples.has(sample) }
  // She's never told that there's no step while her route has one.
  claim if @notice is :no_step_left { @visit.route.size == 1 }
  // She's only refused for lack of time once she has none for a leaf, when "Time's up" shows
  // anyway.
  claim if @notice is :refused(:out_of_time) { @visit.time_left < 15s }

pub fn Outing.new(chosen: Exercise, yard_number: YardNumber, take hidden: Yard) -> Outing {
  Outing { exercise: chosen, yard_number, visit: Visit.new(hidden, chosen.allowance) }
}

pub spec fn Outing.continues(self, earlier: Outing) -> Bool {
  @exercise == earlier.exercise
    and @yard_number == earlier.yard_number
    and @visit.continues(earlier.visit)
}

// Whether the two differ only in whether she's being asked about quitting.
pub spec fn Outing.is_as_left(self, earlier: Outing) -> Bool {
  identical(self, Outing { ..earlier, is_quitting: @is_quitting })
}

// Whether she has turned just this leaf, for 15 seconds, or had no time to and lost nothing.
spec fn Outing.has_tried(self, earlier: Visit, leaf: Leaf) -> Bool {
  if earlier.time_left < 15s { return identical(@visit, earlier) }
  @leaf_in_hand() is some(sample)
    and sample.leaf == leaf
    and @visit.time_left == earlier.time_left - 15s
    and @visit.route == earlier.route
}

// The leaf that she has just turned over, if that was her last action.
pub fn Outing.leaf_in_hand(self) -> Sample? {
  if @notice is :turned(sample) | :turned_again(sample) { sample } else { none }
}

pub fn Outing.walk(edit self, direction: Direction) {
  claim @continues(old self)

  // She takes exactly one step if she can, and otherwise loses nothing.
  spec earlier = (old self).visit
  claim if earlier.position.neighbor(direction) is some(next)
      and step_time(direction) <= earlier.time_left {
    @visit.route == earlier.route + [next]
      and @visit.time_left == earlier.time_left - step_time(direction)
      and @visit.samples == earlier.samples
  } else {
    identical(@visit, earlier) and @notice is :refused(_)
  }

  @notice = :walked
  @visit.walk(direction) catch refusal { @notice = :refused(refusal) }
}

pub fn Outing.take_back_step(edit self) {
  claim @continues(old self)

  // She takes back exactly one step if she can, and is told that she did, or why not.
  spec earlier = (old self).visit
  claim if earlier.route.size - 1 > earlier.kept_steps {
    @visit.is_one_step_before(earlier) and @notice is :took_back_step
  } else {
    identical(@visit, earlier)
      and if earlier.kept_steps > 0 { @notice is :step_kept } else { @notice is :no_step_left }
  }

  @notice = if @visit.take_back_step() {
    :took_back_step
  } else if @visit.route.size > 1 {
    :step_kept
  } else {
    :no_step_left
  }
}

pub fn Outing.turn_leaf(edit self, number: LeafNumber) {
  claim @continues(old self)
  claim @has_tried((old self).visit, Leaf { plant: (old self).visit.position, number })

  // She's told that she has checked a leaf before just when it adds nothing to her sample.
  claim if @notice is :turned(_) { @visit.samples.size == (old self).visit.samples.size + 1 }
  claim if @notice is not :turned(_) { @visit.samples == (old self).visit.samples }

  look = @visit.turn_leaf(number) catch refusal {
    @notice = :refused(refusal)
    return
  }

  @notice = if look.is_first { :turned(look.sample) } else { :turned_again(look.sample) }
}

pub fn Outing.turn_next_leaf(edit self) {
  claim @continues(old self)

  spec earlier = (old self).visit
  claim if earlier.next_unturned_leaf() is some(next) {
    @has_tried(earlier, next)
  } else {
    identical(@visit, earlier)
  }

  if @visit.next_unturned_leaf() is some(leaf) {
    @turn_leaf(leaf.number)
  } else {
    @notice = :no_leaf_left
  }
}
