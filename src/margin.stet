// How far from her average she should allow the truth to be. It's a rule of thumb for teaching.
import ./threshold { Level, Threshold }
import ./visit { Sample }

// In tenths of an aphid a leaf, with the number of different plants that it comes from.
pub data Margin { tenths: Int, plants: Size }

// Returns none if no leaf was turned.
pub fn of(samples: [Sample], threshold: Threshold) -> Margin? {
  claim (result is none) == samples.is_empty()
  claim if result is some(found) {
    found.plants == different_plants(samples)
      and is_rounded_up(found.tenths, threshold.aphids_per_leaf, found.plants)
  }

  if samples.is_empty() { return none }
  plants = count_plants(samples)
  Margin { tenths: tenths_for(threshold.aphids_per_leaf, plants), plants }
}

fn count_plants(samples: [Sample]) -> Size {
  claim result == different_plants(samples)

  var plants = 0
  for at, sample in samples {
    if samples[..at].all(earlier => earlier.leaf.plant != sample.leaf.plant) { plants += 1 }
  }

  plants
}

// This works with squares, so that a margin of exactly 2.0 can't be rounded up to 2.1.
fn tenths_for(aphids: Level, plants: Size) -> Int {
  require plants > 0
  claim is_rounded_up(result, aphids, plants)

  square = (100 * aphids * aphids).ceil_div(plants)
  (square - 1).isqrt() + 1
}

// Whether this is the least number of tenths that reaches aphids / √plants.
spec fn is_rounded_up(tenths: Int, aphids: Int, plants: Int) -> Bool {
  tenths > 0
    and (tenths - 1) * (tenths - 1) * plants < 100 * aphids * aphids <= tenths * tenths * plants
}

spec fn different_plants(samples: [Sample]) -> Int {
  last = samples.last() else return 0
  earlier = samples[..samples.size - 1]
  different_plants(earlier) + if has_plant_of(earlier, last) { 0 } else { 1 }
}

spec fn has_plant_of(samples: [Sample], other: Sample) -> Bool {
  samples.any(sample => sample.leaf.plant == other.leaf.plant)
}

// Another leaf never widens her margin, and only narrows it if it's from a new plant.
pub proof fn never_widens(earlier: [Sample], next: Sample, later: [Sample], threshold: Threshold) {
  require later == earlier + [next]

  claim if of(earlier, threshold) is some(was) {
    of(later, threshold) is some(now) and now.tenths <= was.tenths
  }

  claim if has_plant_of(earlier, next) { of(later, threshold) == of(earlier, threshold) }
}

expect [1, 15, 16, 17, 18, 22, 32, 64].map(plants => tenths_for(8, plants))
  == [80, 21, 20, 20, 19, 18, 15, 10]

expect tenths_for(5, 16) == 13 and tenths_for(10, 25) == 20
