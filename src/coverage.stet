// Whether a sample is spread well enough to stand for the yard. This module only sees where the
// leaves were, so neither their insects nor her answer can affect it.
import ./layout { Leaf, Plant, plants_per_row }

pub const rows_per_block = 4
pub const places_per_block = 6

// The yard is divided into eight equal blocks, from west to east in the north and then the south.
pub type Block = a | b | c | d | e | f | g | h

pub fn Block.letter(self) -> Text { @name.upper_ascii() }

pub fn block_of(plant: Plant) -> Block {
  // A block is six plants long, in the northern or the southern four rows.
  claim (Int(result) < 4) == (plant.row < 4)
  claim 0 <= plant.place - 6 * (Int(result) % 4) < 6

  blocks_across = plants_per_row / places_per_block
  Block.all[plant.row / rows_per_block * blocks_across + plant.place / places_per_block]
}

pub data Coverage {
  // The blocks in which fewer than two plants were sampled.
  thin_blocks: List<Block>,
  // The blocks that gave more than a third of the leaves.
  crowded_blocks: List<Block>,
  // Whether more than half of the leaves came from plants beside the fence.
  hugs_fence: Bool,
}

pub fn Coverage.is_good(self) -> Bool {
  @thin_blocks.is_empty() and @crowded_blocks.is_empty() and not @hugs_fence
}

pub fn measure(leaves: [Leaf]) -> Coverage {
  claim result.is_good() == meets_standard(leaves)

  // Each fault is reported just when it's there.
  claim every block: Block {
    result.thin_blocks.has(block) == not is_sampled(leaves, block)
  }

  claim every block: Block {
    result.crowded_blocks.has(block) == is_crowded(leaves, block)
  }

  claim result.hugs_fence == is_mostly_by_fence(leaves)

  // Nobody who skipped the corner farthest from the gate is told that she covered the yard.
  claim if result.is_good() {
    leaves.any(leaf => leaf.plant.place >= 18 and leaf.plant.row < 4)
  }

  // Nor is anyone who took over two fifths of her leaves from the quarter that's by the gate.
  claim if result.is_good() {
    5 * leaves.count(leaf => leaf.plant.place < 12 and leaf.plant.row >= 4) <= 2 * leaves.size
  }

  Coverage {
    thin_blocks: Block.all.filter(block => not has_two_plants(leaves, block)),
    crowded_blocks: Block.all.filter(
      block => 3 * leaves.count(leaf => block_of(leaf.plant) == block) > leaves.size
    ),
    hugs_fence: 2 * leaves.count(leaf => leaf.plant.is_beside_fence()) > leaves.size,
  }
}

spec fn meets_standard(leaves: [Leaf]) -> Bool {
  (every block: Block { is_sampled(leaves, block) })
    and is_even(leaves)
    and not is_mostly_by_fence(leaves)
}

spec fn is_sampled(leaves: [Leaf], block: Block) -> Bool {
  any one in leaves {
    any other in leaves {
      block_of(one.plant) == block and block_of(other.plant) == block and one.plant != other.plant
    }
  }
}

spec fn is_even(leaves: [Leaf]) -> Bool {
  every one: Block {
    every other: Block { leaves_from(leaves, one) <= 2 * leaves_from(leaves, other) }
  }
}

spec fn leaves_from(leaves: [Leaf], block: Block) -> Int {
  leaves.count(leaf => block_of(leaf.plant) == block)
}

spec fn is_crowded(leaves: [Leaf], block: Block) -> Bool {
  leaves.count(leaf => block_of(leaf.plant) == block) > leaves.size / 3
}

spec fn is_mostly_by_fence(leaves: [Leaf]) -> Bool {
  leaves.count(leaf => leaf.plant.is_beside_fence()) > leaves.size / 2
}

fn has_two_plants(leaves: [Leaf], block: Block) -> Bool {
  first = leaves.first_where(leaf => block_of(leaf.plant) == block) else return false
  leaves.any(leaf => block_of(leaf.plant) == block and leaf.plant != first.plant)
}
