import ./tally { Tally }

const usual = Conditions { patch_count: 4, patch_radius: 5.5, misleading_gate_chance: 0.5 }
const eight_a_leaf = Threshold { aphids_per_leaf: 8, aphids_per_ladybug: 20 }

fn grown(seed: Int, conditions: Conditions = usual) -> Yard {
  var rng = random.new(seed)
  grow(edit rng, conditions, eight_a_leaf)
}

fn tally_where(yard: Yard, is_counted: fn(Plant) -> Bool) -> Tally {
  leaves = all_leaves().filter(leaf => is_counted(leaf.plant))
  Tally.from_counts(leaves.map(leaf => yard.insects_on(leaf)))
}

test "a seed always grows the same yard, and the next seed another" (seed: u32) {
  expect grown(seed).counts == grown(seed).counts
  expect grown(seed).counts != grown(Int(seed) + 1).counts
}

test "no yard is within a tenth of the threshold" (seed: u32) {
  tenths = grown(seed).truth().average_tenths() else panic("a yard has leaves")
  expect tenths < 72 or tenths > 88
}

test "aphids are in patches: the worst quarter of the leaves has over 40% of them" (seed: u32) {
  counts = grown(seed).counts.map(insects => Int(insects.aphids)).sorted()
  expect counts.last_items(leaf_count / 4).sum() * 100 > counts.sum() * 40
}

test "each answer is about as common as the others" {
  needs = List.filled_by(150, seed => eight_a_leaf.decide(grown(seed).truth()))
  for decision in Decision.all { expect 35 <= needs.count(need => need == decision) <= 65 }
}

test "a misleading gate is on the other side of the threshold from its yard" (seed: u32) {
  yard = grown(seed, Conditions { ..usual, misleading_gate_chance: 1.0 })
  by_gate = tally_where(yard, plant => plant.row >= 5 and plant.place <= 2)
  expect (eight_a_leaf.decide(by_gate) == :wait) != (eight_a_leaf.decide(yard.truth()) == :wait)
}

test "most yards have patches with clean ground between them" {
  two_patches = Conditions { patch_count: 2, patch_radius: 4.0, misleading_gate_chance: 0.0 }
  var rng = random.new(1), apart = 0
  for _ in 0..100 {
    patches = aphid_patches(edit rng, two_patches, :treat, false)
    if distance(patches[0].center, patches[1].center) > 8.0 { apart += 1 }
  }

  expect apart >= 80
}
