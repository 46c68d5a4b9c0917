import random
import ./layout { all_leaves, all_plants }
import ./plain

fn first_leaves(plants: [Plant]) -> List<Leaf> { plants.map(plant => Leaf { plant, number: 1 }) }

// Two plants in each block, with none beside the fence.
fn smallest_good_sample() -> List<Leaf> {
  first_leaves(all_plants().filter(plant => plant.row is 2 | 5 and plant.place % 3 == 1))
}

test "the blocks are equal, and lettered from the northwest" {
  for block in Block.all {
    expect all_plants().count(plant => block_of(plant) == block) == 24
  }

  expect block_of(Plant { row: 3, place: 5 }) == :a and block_of(Plant { row: 3, place: 6 }) == :b
  expect block_of(Plant { row: 4, place: 5 }) == :e and block_of(Plant { row: 7, place: 23 }) == :h
}

test "two plants in each block are enough, and none of them can be spared" {
  var leaves = smallest_good_sample()
  expect leaves.size == 16 and measure(leaves).is_good()
  dropped = leaves.remove(each(0..16))
  expect measure(leaves).thin_blocks == [block_of(dropped.plant)]
}

test "many leaves of one plant don't cover its block" {
  leaves = smallest_good_sample()
  expect measure(leaves[2..] + leaves[0].plant.leaves()).thin_blocks == [:a]
}

// Turns this many more leaves of the smallest good sample's first plant in the block.
fn more_leaves(block: Block, count: Size) -> List<Leaf> {
  first = smallest_good_sample().filter(leaf => block_of(leaf.plant) == block)[0]
  copy first.plant.leaves()[1..1 + count]
}

test "a block may give twice as many leaves as another, and no more" {
  block = each(Block.all)
  expect measure(smallest_good_sample() + more_leaves(block, 2)).is_good()
  expect measure(smallest_good_sample() + more_leaves(block, 3)).imbalance == Extremes {
    most: BlockCount { block, leaves: 5 },
    fewest: BlockCount { block: if block == :a { :b } else { :a }, leaves: 2 },
  }
}

test "a tie goes to the earlier letter, whichever block she sampled first" {
  leaves = smallest_good_sample() + more_leaves(:g, 3) + more_leaves(:c, 3) + more_leaves(:a, 1)
  expect measure(each(leaves, leaves.reversed())).imbalance == Extremes {
    most: BlockCount { block: :c, leaves: 5 },
    fewest: BlockCount { block: :b, leaves: 2 },
  }
}

test "half of the leaves may be beside the fence, and no more" {
  fence = first_leaves(all_plants().filter(plant => plant.is_beside_fence()))
  expect fence.size == 60
  leaves = smallest_good_sample() + fence.filter(leaf => leaf.plant.place % 3 == 1)
  expect leaves.size == 32 and measure(leaves).is_good()
  expect measure(leaves + fence[..1]).hugs_fence
}

test "no leaves cover nothing, but aren't uneven" {
  expect measure([]).thin_blocks.size == 8 and measure([]).imbalance is none
}

// Generated lists of leaves seldom reach every block, so a seed draws samples near the limit.
test "however the leaves are shared among the blocks, coverage is as the plain rules say" (
  seed: u32,
) {
  var rng = random.new(seed), leaves = List<Leaf>()
  fewest = rng.below(6)
  for block in Block.all {
    var in_block = all_leaves().filter(leaf => block_of(leaf.plant) == block)
    rng.shuffle(edit in_block)
    leaves.extend(in_block[..fewest + rng.below(fewest + 2)])
  }

  rng.shuffle(edit leaves)
  expect measure(leaves).is_good() == plain.is_covered(leaves)
}
