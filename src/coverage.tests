import random
import ./layout { all_leaves, all_plants }
import ./plain

fn first_leaves(plants: [Plant]) -> List<Leaf> { plants.map(plant => Leaf { plant, number: 1 }) }

// Two plants in each block, with none beside the fence.
fn smallest_good_sample() -> List<Leaf> {
  first_leaves(all_plants().filter(plant => plant.row is 2 | 5 and plant.place % 3 == 1))
}

test "the blocks are equal, and lettered from the northwest" {
  for block in Block.all {
    expect all_plants().count(plant => block_of(plant) == block) == 24
  }

  expect block_of(Plant { row: 3, place: 5 }) == :a and block_of(Plant { row: 3, place: 6 }) == :b
  expect block_of(Plant { row: 4, place: 5 }) == :e and block_of(Plant { row: 7, place: 23 }) == :h
}

test "two plants in each block are enough, and none of them can be spared" {
  var leaves = smallest_good_sample()
  expect leaves.size == 16 and measure(leaves).is_good()
  dropped = leaves.remove(each(0..16))
  expect measure(leaves).thin_blocks == [block_of(dropped.plant)]
}

test "many leaves of one plant don't cover its block" {
  leaves = smallest_good_sample()
  expect measure(leaves[2..] + leaves[0].plant.leaves()).thin_blocks == [:a]
}

test "a block may give a third of the leaves, and no more" {
  extra = first_leaves(all_plants().filter(plant => plant.row == 6 and plant.place < 6))
  expect measure(smallest_good_sample() + extra[..5]).is_good()
  expect measure(smallest_good_sample() + extra).crowded_blocks == [:e]
}

test "half of the leaves may be beside the fence, and no more" {
  fence = first_leaves(all_plants().filter(plant => plant.is_beside_fence()))
  expect fence.size == 60
  expect measure(smallest_good_sample() + fence[..16]).is_good()
  expect measure(smallest_good_sample() + fence[..17]).hugs_fence
}

test "no leaves cover nothing" { expect measure([]).thin_blocks.size == 8 }

// Generated lists of leaves seldom reach every block, so a seed draws samples near the limit.
test "however the leaves are shared among the blocks, coverage is as the plain rules say" (
  seed: u32,
) {
  var rng = random.new(seed), leaves = List<Leaf>()
  fewest = rng.below(6)
  for block in Block.all {
    var in_block = all_leaves().filter(leaf => block_of(leaf.plant) == block)
    rng.shuffle(edit in_block)
    leaves.extend(in_block[..fewest + rng.below(fewest + 2)])
  }

  rng.shuffle(edit leaves)
  expect measure(leaves).is_good() == plain.is_covered(leaves)
}
