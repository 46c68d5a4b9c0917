// The exercises on offer. Each has its own threshold, time allowance and kind of infestation.
import random
import ./growth { Conditions }
import ./threshold { Threshold }
import ./visit { Allowance }
import ./yard { Yard }

pub table Exercise | title: Str | allowance: Allowance | aphids_per_leaf: Int
    | shows_standing: Bool {
  first_walk   | "First walk"   | 18m | 8  | true
  before_bloom | "Before bloom" | 15m | 10 | false
  hot_spots    | "Hot spots"    | 15m | 5  | false
  rain_coming  | "Rain coming"  | 10m | 8  | false
  close_call   | "Close call"   | 25m | 8  | false
}

pub table story(exercise: Exercise) -> Str {
  :first_walk   => "It's early June, and the grower has seen winged aphids. There's time to spare."
  :before_bloom => "The bines have reached the top wire, and can bear more aphids until they flower."
  :hot_spots    => "Cones are forming, so even a few aphids matter. They sit in small, dense colonies."
  :rain_coming  => "A storm is close, and the grower needs an answer. Make every step count."
  :close_call   => "This yard is near the threshold. Keep going until you've seen enough."
}

table conditions(exercise: Exercise) -> Conditions {
  :first_walk   => Conditions { patch_count: 2, patch_radius: 5.5, misleading_gate_chance: 1.0 }
  :before_bloom => Conditions { patch_count: 3, patch_radius: 4.5, misleading_gate_chance: 0.4 }
  :hot_spots    => Conditions { patch_count: 4, patch_radius: 3.2, misleading_gate_chance: 0.4 }
  :rain_coming  => Conditions { patch_count: 3, patch_radius: 4.5, misleading_gate_chance: 0.4 }
  :close_call   => Conditions {
    patch_count: 3,
    patch_radius: 4.5,
    misleading_gate_chance: 0.4,
    multiples_under: (0.65, 0.95),
    multiples_over: (1.05, 1.35),
  }
}

pub fn Exercise.threshold(self) -> Threshold {
  Threshold { aphids_per_leaf: @aphids_per_leaf, aphids_per_ladybug: 20 }
}

// The same number always gives the same yard, so that a class can compare their walks.
pub fn Exercise.grow(self, yard_number: Int) -> Yard {
  var rng = random.stream(yard_number, Int(self))
  growth.grow(edit rng, conditions(self), @threshold())
}

test "a number gives each exercise a yard of its own" {
  expect Exercise.before_bloom.grow(7).counts == Exercise.before_bloom.grow(7).counts
  expect Exercise.before_bloom.grow(7).counts != Exercise.before_bloom.grow(8).counts
  expect Exercise.before_bloom.grow(7).counts != Exercise.rain_coming.grow(7).counts
}
