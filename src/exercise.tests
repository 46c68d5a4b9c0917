// The yards that each exercise really grows. growth.tests only tries conditions of its own.
import ./layout { all_leaves }
import ./plain
import ./terms { terms_of }

fn can_wait(counted: plain.Count, chosen: Exercise) -> Bool {
  counted.answer(terms_of(chosen).aphids) == "Wait"
}

fn is_gate_misleading(yard: Yard, chosen: Exercise) -> Bool {
  by_gate = all_leaves().filter(leaf => leaf.plant.row >= 5 and leaf.plant.place <= 2)
  can_wait(plain.count(yard, by_gate), chosen) != can_wait(plain.count_all(yard), chosen)
}

fn first_yards(chosen: Exercise) -> List<Yard> {
  List.filled_by(150, number => chosen.grow(number))
}

test "yards keep their distance from both lines, and need each answer about equally often" {
  chosen = each(Exercise.all)
  limit = terms_of(chosen).aphids
  truths = first_yards(chosen).map(yard => plain.count_all(yard))
  for truth in truths {
    if chosen == :close_call {
      expect 10 * truth.aphids / 768 is 51..=77 | 83..=109
    } else {
      expect not (82 <= 100 * truth.aphids / (768 * limit) < 118)
    }

    expect can_wait(truth, chosen) or not (80 <= 100 * 20 * truth.ladybugs / truth.aphids < 120)
  }

  for answer in ["Treat", "Wait", "Return"] {
    expect 35 <= truths.count(truth => truth.answer(limit) == answer) <= 65
  }
}

test "some close calls on each side are within 1.0 of the threshold" {
  averages = first_yards(:close_call)[..100].map(yard => 10 * plain.count_all(yard).aphids / 768)
  expect averages.any(tenths => 70 <= tenths < 80) and averages.any(tenths => 80 <= tenths < 90)
}

test "the gate always misleads on the first walk" (number: u32) {
  expect is_gate_misleading(Exercise.first_walk.grow(number), :first_walk)
}

// Yards that need action are left out, since their gates are often clean by chance.
test "in the other exercises, about 40% of the yards that can wait have an infested gate" {
  chosen = each(Exercise.before_bloom, Exercise.hot_spots, Exercise.rain_coming)
  mild = first_yards(chosen).filter(yard => can_wait(plain.count_all(yard), chosen))
  expect 25 <= 100 * mild.count(yard => is_gate_misleading(yard, chosen)) / mild.size <= 55
}

// The count above doesn't suit it, since so near the threshold more gates are over it by chance.
test "a close call has the patches and the gates of Before bloom" {
  (close, usual) = (conditions(:close_call), conditions(:before_bloom))
  expect close.patch_count == usual.patch_count and close.patch_radius == usual.patch_radius
  expect close.misleading_gate_chance == usual.misleading_gate_chance
}

test "a gate that's made to mislead does so in a close call too" (seed: u32) {
  var rng = random.new(seed)
  misleading = Conditions { ..conditions(:close_call), misleading_gate_chance: 1.0 }
  yard = growth.grow(edit rng, misleading, Exercise.close_call.threshold())
  expect is_gate_misleading(yard, :close_call)
}
