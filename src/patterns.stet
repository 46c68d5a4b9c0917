// The standard walking patterns. Each is walked as a Visit, so it's under the same rules as she is.
import ./layout { Direction, Plant, gate, leaves_per_plant }
import ./visit { Allowance, Visit, step_time, time_per_leaf }
import ./yard { Yard }

pub table Pattern | title: Str {
  by_the_gate     | "By the gate"
  fence_line      | "Fence line"
  diagonal        | "Diagonal"
  two_rows        | "Two rows"
  zigzag          | "Zigzag (W)"
}

// The row and place of each turn, after the gate.
fn Pattern.corners(self) -> List<(Int, Int)> {
  match self {
    // This has to outlast the longest allowance.
    :by_the_gate => [
      (7, 2),
      (6, 2),
      (6, 0),
      (5, 0),
      (5, 3),
      (7, 3),
      (7, 4),
      (4, 4),
      (4, 0),
      (3, 0),
      (3, 4),
    ]
    :fence_line => [(7, 23), (0, 23), (0, 0), (6, 0)]
    :diagonal => [(0, 23)]
    :two_rows => [(5, 1), (5, 22), (2, 22), (2, 1)]
    // Each leg keeps to its own pair of blocks, so that all get an equal share.
    :zigzag => [(0, 5), (0, 6), (7, 11), (7, 12), (0, 17), (0, 18), (7, 23)]
  }
}

// Walks the pattern until it ends or the time does.
pub fn Pattern.walk(self, hidden: Yard, allowance: Allowance) -> Visit {
  claim identical(result.true_yard(), hidden) and result.allowance == allowance

  steps = @steps()
  quotas = @quotas(steps, allowance)
  var walked = Visit.new(hidden, allowance)
  follow(edit walked, steps, quotas) catch refusal {
    if refusal is :fence { panic("a pattern stays inside the fence") }
  }

  walked
}

fn follow(edit walked: Visit, steps: [Direction], quotas: [Int]) {
  for stop, quota in quotas {
    if stop > 0 { walked.walk(steps[stop - 1]) }
    for _ in 0..quota {
      leaf = walked.next_unturned_leaf() else break
      _ = walked.turn_leaf(leaf.number)
    }
  }
}

// Says how many leaves to turn at the gate, and after each step.
fn Pattern.quotas(self, steps: [Direction], allowance: Allowance) -> List<Int> {
  stops = steps.size + 1
  if self == :by_the_gate { return List.filled(stops, leaves_per_plant) }

  // The others space evenly as many leaves as there's time for after the walking.
  spare_seconds = allowance.seconds() - steps.sum(step => step_time(step).seconds())
  leaves = spare_seconds / time_per_leaf.seconds()
  var quotas = List.filled(stops, 0)
  for leaf in 0..leaves { quotas[(2 * leaf + 1) * stops / (2 * leaves)] += 1 }
  quotas
}

fn Pattern.steps(self) -> List<Direction> {
  var steps = List<Direction>(), from = gate
  for (row, place) in @corners() {
    to = Plant { row, place }
    steps.append(straight_line(from, to))
    from = to
  }

  steps
}

// Mixes steps along and across the rows, so as to stay near the line between two plants.
fn straight_line(from: Plant, to: Plant) -> List<Direction> {
  along = (to.place - from.place).abs()
  across = (to.row - from.row).abs()
  var steps = List<Direction>(), done_along = 0, done_across = 0
  for _ in 0..along + across {
    if (2 * done_along + 1) * across < (2 * done_across + 1) * along {
      steps.push(if to.place > from.place { :east } else { :west })
      done_along += 1
    } else {
      steps.push(if to.row > from.row { :south } else { :north })
      done_across += 1
    }
  }

  steps
}
