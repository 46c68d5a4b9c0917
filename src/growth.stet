// Grows yards with hidden patches of aphids and ladybugs.
//
// It first chooses what the yard should need, so that each answer is equally common, and then
// scatters about the right number of insects. The review never sees that choice. It counts leaves.
import random { Rng }
import ./layout { Leaf, Plant, all_leaves, all_plants, gate, leaf_count }
import ./tally { Insects }
import ./threshold { Decision, Threshold }
import ./yard { Yard }

pub data Conditions {
  patch_count: Int,
  // About how many plants a patch reaches from its center.
  patch_radius: F64,
  // The chance that the plants by the gate are made unlike the rest of the yard.
  misleading_gate_chance: F64,
  // The lowest and highest average, as multiples of the threshold, of a yard that can wait and of
  // one that can't. These usually stay well clear of it, so that a careful sample can tell.
  multiples_under: (F64, F64) = (0.45, 0.8),
  multiples_over: (F64, F64) = (1.2, 1.8),
}

data Patch { center: Plant, radius: F64, strength: F64 }

// How thickly insects settle outside the patches, where the center of a usual patch is 1.
const aphid_background = 0.06
const ladybug_background = 0.15

// How far from the gate a scout who stays near it gets, in plants along a row.
const gate_reach = 5.0

pub fn grow(edit rng: Rng, conditions: Conditions, threshold: Threshold) -> Yard {
  need = Decision.all[rng.below(Decision.all.size)]
  is_gate_misleading = rng.chance(conditions.misleading_gate_chance)
  colonies = aphid_patches(edit rng, conditions, need, is_gate_misleading)
  hunters = colonies.map(colony => ladybug_patch(edit rng, colony))

  (aphid_total, ladybug_total) = totals(edit rng, conditions, need, threshold)
  aphids = scatter(edit rng, aphid_total, colonies, aphid_background)
  ladybugs = scatter(edit rng, ladybug_total, hunters, ladybug_background)
  Yard.filled_by(leaf => Insects { aphids: aphids[leaf.index()], ladybugs: ladybugs[leaf.index()] })
}

fn totals(
  edit rng: Rng,
  conditions: Conditions,
  need: Decision,
  threshold: Threshold,
) -> (F64, F64) {
  (lowest, highest) = if need == :wait {
    conditions.multiples_under
  } else {
    conditions.multiples_over
  }

  aphid_multiple = between(edit rng, lowest, highest)

  // Where ladybugs matter, they stay well clear of their threshold.
  ladybug_multiple = match need {
    :treat => between(edit rng, 0.15, 0.55)
    :wait => between(edit rng, 0.15, 2.0)
    :come_back => between(edit rng, 1.6, 2.4)
  }

  aphids = aphid_multiple * F64(threshold.aphids_per_leaf * leaf_count)
  (aphids, ladybug_multiple * aphids / F64(threshold.aphids_per_ladybug))
}

// A misleading gate is infested in a yard that could be left, and clean in one that can't.
fn aphid_patches(
  edit rng: Rng,
  conditions: Conditions,
  need: Decision,
  is_gate_misleading: Bool,
) -> List<Patch> {
  // Colonies start inside the yard, where a walk around the fence can miss them.
  inner_plants = all_plants().filter(plant => not plant.is_beside_fence())

  var patches = List<Patch>()
  for _ in 0..conditions.patch_count {
    radius = conditions.patch_radius * between(edit rng, 0.8, 1.2)
    sites = inner_plants.filter(
      site => not is_gate_misleading or distance(site, gate) > radius + gate_reach
    )
    center = open_site(edit rng, sites, patches)
    patches.push(Patch { center, radius, strength: between(edit rng, 0.6, 1.4) })
  }

  if is_gate_misleading and need == :wait {
    // It has to stand out however large the others are.
    others = patches.sum(patch => patch.strength * patch.radius * patch.radius)
    patches.push(Patch { center: gate, radius: gate_reach, strength: others / 30.0 })
  }

  patches
}

// Takes the loneliest of a few sites, so that patches seldom merge into one.
fn open_site(edit rng: Rng, sites: [Plant], patches: [Patch]) -> Plant {
  candidates = rng.sample(sites, 3)
  candidates.max_by(
    site => patches.map(patch => distance(site, patch.center)).min_by(gap => gap) else 0.0
  ) else panic("the yard is longer than a patch")
}

// Ladybugs gather where there are aphids, but roam farther, and find some colonies before others.
fn ladybug_patch(edit rng: Rng, colony: Patch) -> Patch {
  Patch {
    ..colony,
    radius: colony.radius * 1.3,
    strength: colony.strength * between(edit rng, 0.3, 1.7),
  }
}

// Divides about `total` insects among the leaves, and returns the counts by each leaf's index.
fn scatter(edit rng: Rng, total: F64, patches: [Patch], background: F64) -> List<u16> {
  weights =
    all_leaves().map(leaf => appeal(leaf, patches, background) * between(edit rng, 0.4, 1.6))
  per_weight = total / weights.sum()

  // Rounding up or down by chance keeps the insects that are rarer than one to a leaf.
  weights.map(weight => {
    count = (weight * per_weight + rng.float()).floor().to_int() else panic("a weight is finite")
    u16(count)
  })
}

fn appeal(leaf: Leaf, patches: [Patch], background: F64) -> F64 {
  background + patches.sum(patch => patch.density_at(leaf.plant))
}

// Falls smoothly to nothing at the patch's radius.
fn Patch.density_at(self, plant: Plant) -> F64 {
  closeness = 1.0 - (distance(plant, @center) / @radius).powi(2)
  if closeness > 0.0 { @strength * closeness * closeness } else { 0.0 }
}

// Measured in plants along a row. Rows are farther apart than that.
fn distance(from: Plant, to: Plant) -> F64 {
  along = F64(to.place - from.place)
  across = 1.4 * F64(to.row - from.row)
  (along * along + across * across).sqrt()
}

fn between(edit rng: Rng, low: F64, high: F64) -> F64 { low + (high - low) * rng.float() }
