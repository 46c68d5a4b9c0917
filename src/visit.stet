// One visit to a yard: where the scout has walked, which leaves she has turned, and how much of her
// time is left.
import ./layout { Direction, Leaf, LeafNumber, Plant, gate }
import ./tally { Insects, Tally }
import ./yard { Yard }

pub const time_along_row = 5s
pub const time_across_row = 8s
pub const time_per_leaf = 15s

pub type Allowance = Duration where it >= 0s
pub type Refusal = fence | out_of_time

pub data Sample {
  leaf: Leaf,
  insects: Insects,
  // What was on the clock just after her first look at the leaf.
  time_left: Duration,
}

// What came of turning a leaf. A second look gives the sample that she wrote down at the first.
pub data Look { sample: Sample, is_first: Bool }

pub type Visit {
  // This is private, so that the screens can only show what she has sampled.
  hidden: Yard,
  pub readonly allowance: Allowance,
  pub readonly time_left: Duration,
  pub readonly position: Plant,
  // Every plant that she has stood at, in order, without the steps that she took back.
  pub readonly route: List<Plant>,
  pub readonly samples: List<Sample> = [],
  // How many steps led to her latest sample. She can't take those back, or they'd have come free.
  pub readonly kept_steps: Size = 0,
}
  // She never spends more than her allowance.
  claim 0s <= @time_left <= @allowance
  // What she wrote down is what's on the leaf, and no leaf is written down twice.
  claim every sample in @samples { sample.insects == @hidden.insects_on(sample.leaf) }
  claim every sample in @samples { @samples.count(other => other.leaf == sample.leaf) == 1 }
  // No sample is dated before the visit began, or after now.
  claim every sample in @samples { @time_left <= sample.time_left <= @allowance }
  // She walks from the gate a plant at a time, and only samples plants that she has stood at.
  claim @route.first() == gate and @route.last() == @position
  claim every stop in 1..@route.size { is_one_step(@route[stop - 1], @route[stop]) }
  claim every sample in @samples { @route.has(sample.leaf.plant) }
  // Every step that she can take back came after every sample, on her route and by the clock.
  claim @kept_steps < @route.size and if @samples.is_empty() { @kept_steps == 0 }
  claim every sample in @samples { @route[..@kept_steps + 1].has(sample.leaf.plant) }
  claim every sample in @samples {
    walking_micros(@route) - walking_micros(@route[..@kept_steps + 1])
      <= sample.time_left.micros() - @time_left.micros()
  }
  // No step or leaf comes free, to her or to a pattern.
  claim walking_micros(@route) + 15s.micros() * @samples.size
    <= @allowance.micros() - @time_left.micros()
  // Nothing that she does changes the insects or the allowance.
  claim every method {
    identical(@hidden, old @hidden) and @allowance == old @allowance
  }

spec fn is_one_step(from: Plant, to: Plant) -> Bool {
  (to.row - from.row).abs() + (to.place - from.place).abs() == 1
}

// What a route costs. The claims add up time as Ints, since a sum of Durations is clamped. They use
// microseconds, which are a Duration's own unit, since whole seconds would round the clock.
spec fn walking_micros(route: [Plant]) -> Int {
  if route.size < 2 { return 0 }
  is_along_row = route[route.size - 1].row == route[route.size - 2].row
  walking_micros(route[..route.size - 1]) + if is_along_row { 5s.micros() } else { 8s.micros() }
}

// Whether this is the same visit, later on: no insect has changed, no sample is lost, nor any step
// that led to one, and no time has come back but that of the steps that have left her route.
pub spec fn Visit.continues(self, earlier: Visit) -> Bool {
  identical(@hidden, earlier.hidden)
    and @allowance == earlier.allowance
    and @micros_on_leaves() >= earlier.micros_on_leaves()
    and @kept_steps >= earlier.kept_steps
    and (every stop in 0..=earlier.kept_steps { @route.get(stop) == earlier.route.get(stop) })
    and every sample in earlier.samples { @samples.has(sample) }
}

// All the time that she has spent, apart from what her route cost.
spec fn Visit.micros_on_leaves(self) -> Int {
  @allowance.micros() - @time_left.micros() - walking_micros(@route)
}

pub fn Visit.new(take hidden: Yard, allowance: Allowance) -> Visit {
  claim result.time_left == allowance
    and result.allowance == allowance
    and result.samples.is_empty()
    and result.kept_steps == 0

  Visit { hidden, allowance, time_left: allowance, position: gate, route: [gate] }
}

pub fn step_time(direction: Direction) -> Duration {
  claim result == if direction.rows == 0 { 5s } else { 8s }

  match direction {
    :east | :west => time_along_row
    :north | :south => time_across_row
  }
}

pub fn Visit.walk(edit self, direction: Direction) {
  claim succeeds
    == ((old @position).neighbor(direction) is not none and step_time(direction) <= old @time_left)
  claim if fails { identical(self, old self) }
  claim if succeeds {
    (old @position).neighbor(direction) == @position
      and @route == old @route + [@position]
      and @time_left == old @time_left - step_time(direction)
      and @samples == old @samples
      and @kept_steps == old @kept_steps
  }

  next = @position.neighbor(direction) else fail Refusal.fence
  @spend(step_time(direction))
  @position = next
  @route.push(next)
}

// Returns false if she has taken no step since her latest sample, or since the visit began.
pub fn Visit.take_back_step(edit self) -> Bool {
  claim result == ((old @route).size - 1 > old @kept_steps)
  claim if result { @is_one_step_before(old self) } else { identical(self, old self) }

  steps = @route.size - 1
  if steps == @kept_steps { return false }
  previous = @route[steps - 1]
  @time_left += step_time(previous.direction_to(@position))
  @position = previous
  @route.truncate(steps)
  true
}

// Whether this visit lacks the other's last step, has that step's time, and is otherwise the same.
pub spec fn Visit.is_one_step_before(self, other: Visit) -> Bool {
  cost = if @position.row == other.position.row { 5s } else { 8s }
  other.route == @route + [other.position]
    and @time_left == other.time_left + cost
    and @samples == other.samples
    and @kept_steps == other.kept_steps
}

// Any step can be taken back at once, and the whole visit is then as it was.
//
// This is a proof, so nothing calls it. A `proof fn` can't make calls that edit a visit, so it's an
// ordinary function that claims to return true. Its result is ProofOnly so that it can use
// `identical`, which only proofs can.
pub fn step_back_restores(visit: Visit, direction: Direction) -> ProofOnly<Bool> {
  claim if succeeds { result }

  var walked = copy visit
  walked.walk(direction)
  is_taken_back = walked.take_back_step()
  proof_only(is_taken_back and identical(walked, visit))
}

// Looks at a leaf of the plant where she stands. A second look takes as long as the first.
pub fn Visit.turn_leaf(edit self, number: LeafNumber) -> Look {
  spec turned = Leaf { plant: (old @position), number }
  claim succeeds == (15s <= old @time_left)
  claim if fails { identical(self, old self) }
  claim @position == old @position and @route == old @route
  claim if succeeds {
    result.sample.leaf == turned
      and result.sample.insects == @hidden.insects_on(turned)
      and @samples.has(result.sample)
      and @time_left == old @time_left - 15s
  }

  claim if succeeds {
    if (old @samples).any(sample => sample.leaf == turned) {
      not result.is_first and @samples == old @samples and @kept_steps == old @kept_steps
    } else {
      result.is_first
        and result.sample.time_left == @time_left
        and @samples == old @samples + [result.sample]
        and @kept_steps == @route.size - 1
    }
  }

  @spend(time_per_leaf)
  leaf = Leaf { plant: @position, number }
  if @sample_of(leaf) is some(earlier) { return Look { sample: earlier, is_first: false } }

  sample = Sample { leaf, insects: @hidden.insects_on(leaf), time_left: @time_left }
  @samples.push(sample)
  @kept_steps = @route.size - 1
  Look { sample, is_first: true }
}

fn Visit.sample_of(self, leaf: Leaf) -> Sample? {
  @samples.first_where(sample => sample.leaf == leaf)
}

// Returns none if she hasn't turned this leaf.
pub fn Visit.seen_on(self, leaf: Leaf) -> Insects? {
  claim (result is none) == not @samples.any(sample => sample.leaf == leaf)
  claim if result is some(seen) { seen == @hidden.insects_on(leaf) }

  @sample_of(leaf)?.insects
}

pub fn Visit.sampled_leaves(self) -> List<Leaf> {
  claim result.size == @samples.size and every at, leaf in result { leaf == @samples[at].leaf }

  @samples.map(sample => sample.leaf)
}

pub fn Visit.next_unturned_leaf(self) -> Leaf? {
  claim if result is some(next) { next.plant == @position and @seen_on(next) is none }
  claim if result is none {
    every leaf in @position.leaves() { @seen_on(leaf) is not none }
  }

  @position.leaves().first_where(leaf => @seen_on(leaf) is none)
}

// package.stet says which modules may call this, and no screen of the walk is among them.
pub fn Visit.true_yard(self) -> read Yard { @hidden }

// Her estimate of the yard.
pub fn Visit.tally(self) -> Tally {
  claim result.leaves == @samples.size
  claim result.aphids == @samples.sum(sample => Int(sample.insects.aphids))
  claim result.ladybugs == @samples.sum(sample => Int(sample.insects.ladybugs))

  Tally.from_counts(@samples.map(sample => sample.insects))
}

pub fn Visit.has_spent_time(self) -> Bool { @time_left < @allowance }

pub fn Visit.has_time_for_leaf(self) -> Bool {
  claim result == (15s <= @time_left)

  @time_left >= time_per_leaf
}

fn Visit.spend(edit self, time: Duration) {
  require time >= 0s

  if time > @time_left { fail Refusal.out_of_time }
  @time_left -= time
}
