// The truth about a yard: the insects on each of its leaves. A Yard never changes once it's made.
import ./layout { Leaf, Plant, all_leaves, leaf_count }
import ./tally { Insects, Tally }

pub type Yard { pub readonly counts: List<Insects> } where counts.size == leaf_count

pub fn Yard.filled_by(insects_on: fn(Leaf) -> Insects) -> Yard {
  Yard { counts: all_leaves().map(leaf => insects_on(leaf)) }
}

pub fn Yard.insects_on(self, leaf: Leaf) -> Insects {
  // Each leaf has its own entry among the counts that make up the truth.
  claim result == @counts[96 * leaf.plant.row + 4 * leaf.plant.place + leaf.number - 1]

  @counts[leaf.index()]
}

pub fn Yard.tally_on(self, plant: Plant) -> Tally {
  Tally.from_counts(plant.leaves().map(leaf => @insects_on(leaf)))
}

pub fn Yard.truth(self) -> Tally {
  claim result.leaves == leaf_count
  claim result.aphids == @counts.sum(insects => Int(insects.aphids))
  claim result.ladybugs == @counts.sum(insects => Int(insects.ladybugs))

  Tally.from_counts(@counts)
}

test "each leaf has its own insects, and the truth adds up all of them" {
  yard = Yard.filled_by(leaf => Insects { aphids: u16(leaf.index()), ladybugs: u16(leaf.number) })
  expect all_leaves().all(leaf => yard.insects_on(leaf).aphids == leaf.index())
  expect yard.truth() == Tally { leaves: 768, aphids: 767 * 768 / 2, ladybugs: 192 * 10 }
}
