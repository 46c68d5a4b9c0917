// One visit to a yard: where the scout has walked, and how much of her time is left.
import ./layout { Direction, Plant, gate }

pub const time_along_row = 5s
pub const time_across_row = 8s

pub type Allowance = Duration where it >= 0s
pub type Refusal = fence | out_of_time

pub type Visit {
  pub readonly allowance: Allowance,
  pub readonly time_left: Duration,
  pub readonly position: Plant,
  // Every plant that she has stood at, in order.
  pub readonly route: List<Plant>,
}
  // She never spends more than her allowance.
  claim 0s <= @time_left <= @allowance

pub fn Visit.new(allowance: Allowance) -> Visit {
  Visit { allowance, time_left: allowance, position: gate, route: [gate] }
}

pub fn step_time(direction: Direction) -> Duration {
  match direction {
    :east | :west => time_along_row
    :north | :south => time_across_row
  }
}

pub fn Visit.walk(edit self, direction: Direction) {
  claim succeeds
    == ((old @position).neighbor(direction) is not none and step_time(direction) <= old @time_left)
  claim if fails { identical(self, old self) }
  claim if succeeds {
    (old @position).neighbor(direction) == @position
      and @route == old @route + [@position]
      and @time_left == old @time_left - step_time(direction)
  }

  next = @position.neighbor(direction) else fail Refusal.fence
  @spend(step_time(direction))
  @position = next
  @route.push(next)
}

fn Visit.spend(edit self, time: Duration) {
  require time >= 0s

  if time > @time_left { fail Refusal.out_of_time }
  @time_left -= time
}
