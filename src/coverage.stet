// Whether a sample is spread well enough to stand for the yard. This module only sees where the
// leaves were, so neither their insects nor her answer can affect it.
import ./layout { Leaf, Plant, plants_per_row }

pub const rows_per_block = 4
pub const places_per_block = 6

// The yard is divided into eight equal blocks, from west to east in the north and then the south.
pub type Block = a | b | c | d | e | f | g | h

pub fn Block.letter(self) -> Text { @name.upper_ascii() }

pub fn block_of(plant: Plant) -> Block {
  // A block is six plants long, in the northern or the southern four rows.
  claim (Int(result) < 4) == (plant.row < 4)
  claim 0 <= plant.place - 6 * (Int(result) % 4) < 6

  blocks_across = plants_per_row / places_per_block
  Block.all[plant.row / rows_per_block * blocks_across + plant.place / places_per_block]
}

// How many of a sample's leaves came from one block.
pub data BlockCount { block: Block, leaves: Size }

// The blocks that gave the most leaves and the fewest.
pub data Extremes { most: BlockCount, fewest: BlockCount }

pub data Coverage {
  // The blocks in which fewer than two plants were sampled.
  thin_blocks: List<Block>,
  // This is none unless a block gave more than twice as many leaves as another.
  imbalance: Extremes?,
  // Whether more than half of the leaves came from plants beside the fence.
  hugs_fence: Bool,
}

pub fn Coverage.is_good(self) -> Bool {
  @thin_blocks.is_empty() and @imbalance is none and not @hugs_fence
}

pub fn measure(leaves: [Leaf]) -> Coverage {
  claim result.is_good() == meets_standard(leaves)

  // Each fault is reported just when it's there.
  claim every block: Block {
    result.thin_blocks.has(block) == not is_sampled(leaves, block)
  }

  claim (result.imbalance is none) == is_even(leaves)
  claim if result.imbalance is some(named) { named == extremes(leaves) }
  claim result.hugs_fence == is_mostly_by_fence(leaves)

  // Nobody who skipped the corner farthest from the gate is told that she covered the yard.
  claim if result.is_good() {
    leaves.any(leaf => leaf.plant.place >= 18 and leaf.plant.row < 4)
  }

  // Nor is anyone who took over two fifths of her leaves from the quarter that's by the gate.
  claim if result.is_good() { 5 * leaves_near_gate(leaves) <= 2 * leaves.size } by {
    block_counts_add_up(leaves)
  }

  found = extremes(leaves)
  Coverage {
    thin_blocks: Block.all.filter(block => not has_two_plants(leaves, block)),
    imbalance: if found.most.leaves > 2 * found.fewest.leaves { found } else { none },
    hugs_fence: 2 * leaves.count(leaf => leaf.plant.is_beside_fence()) > leaves.size,
  }
}

spec fn meets_standard(leaves: [Leaf]) -> Bool {
  (every block: Block { is_sampled(leaves, block) })
    and is_even(leaves)
    and not is_mostly_by_fence(leaves)
}

spec fn is_sampled(leaves: [Leaf], block: Block) -> Bool {
  any one in leaves {
    any other in leaves {
      block_of(one.plant) == block and block_of(other.plant) == block and one.plant != other.plant
    }
  }
}

spec fn is_even(leaves: [Leaf]) -> Bool {
  every one: Block {
    every other: Block { leaves_from(leaves, one) <= 2 * leaves_from(leaves, other) }
  }
}

spec fn leaves_from(leaves: [Leaf], block: Block) -> Int {
  leaves.count(leaf => block_of(leaf.plant) == block)
}

spec fn leaves_near_gate(leaves: [Leaf]) -> Int {
  leaves.count(leaf => leaf.plant.place < 12 and leaf.plant.row >= 4)
}

proof fn block_counts_add_up(leaves: [Leaf]) {
  claim leaves_near_gate(leaves) == leaves_from(leaves, :e) + leaves_from(leaves, :f)
  claim leaves.size - leaves_near_gate(leaves)
    == leaves_from(leaves, :a)
      + leaves_from(leaves, :b)
      + leaves_from(leaves, :c)
      + leaves_from(leaves, :d)
      + leaves_from(leaves, :g)
      + leaves_from(leaves, :h)

  if leaves.size > 0 { block_counts_add_up(leaves[..leaves.size - 1]) }
}

spec fn is_mostly_by_fence(leaves: [Leaf]) -> Bool {
  leaves.count(leaf => leaf.plant.is_beside_fence()) > leaves.size / 2
}

fn has_two_plants(leaves: [Leaf], block: Block) -> Bool {
  claim result == is_sampled(leaves, block)

  first = leaves.first_where(leaf => block_of(leaf.plant) == block) else return false
  leaves.any(leaf => block_of(leaf.plant) == block and leaf.plant != first.plant)
}

fn extremes(leaves: [Leaf]) -> Extremes {
  claim result.most.leaves == leaves_from(leaves, result.most.block)
  claim result.fewest.leaves == leaves_from(leaves, result.fewest.block)
  claim every block: Block {
    result.fewest.leaves <= leaves_from(leaves, block) <= result.most.leaves
  }

  // Ties go to the earlier letter.
  claim every block: Block {
    if Int(block) < Int(result.most.block) { leaves_from(leaves, block) < result.most.leaves }
  }

  claim every block: Block {
    if Int(block) < Int(result.fewest.block) { leaves_from(leaves, block) > result.fewest.leaves }
  }

  counts = Block.all.map(block => BlockCount {
    block,
    leaves: leaves.count(leaf => block_of(leaf.plant) == block),
  })

  Extremes {
    most: counts.max_by(counted => counted.leaves) else panic("a yard has blocks"),
    fewest: counts.min_by(counted => counted.leaves) else panic("a yard has blocks"),
  }
}
