// Slow, obvious versions of the rules, written from NOTES.md, for the tests to compare the screens
// with. They share no logic with the program, so that one slip can't change both.
import ./layout { Leaf }
import ./yard { Yard }

pub data Count { leaves: Int = 0, aphids: Int = 0, ladybugs: Int = 0 }

pub fn count(yard: Yard, leaves: [Leaf]) -> Count {
  var total = Count { leaves: leaves.size }
  for leaf in leaves {
    insects = yard.counts[96 * leaf.plant.row + 4 * leaf.plant.place + leaf.number - 1]
    total.aphids += insects.aphids
    total.ladybugs += insects.ladybugs
  }

  total
}

pub fn count_all(yard: Yard) -> Count {
  Count {
    leaves: 768,
    aphids: yard.counts.sum(insects => Int(insects.aphids)),
    ladybugs: yard.counts.sum(insects => Int(insects.ladybugs)),
  }
}

pub fn Count.answer(self, aphids_per_leaf: Int) -> Text {
  if @leaves == 0 { return "nothing" }
  if @aphids / @leaves < aphids_per_leaf { return "Wait" }
  if @ladybugs * 20 >= @aphids { "Return" } else { "Treat" }
}

pub fn Count.average(self) -> Text {
  if @leaves == 0 { "-" } else { "{@aphids / @leaves}.{@aphids % @leaves * 10 / @leaves}" }
}

pub fn is_covered(leaves: [Leaf]) -> Bool {
  for north in [0, 4] {
    for west in [0, 6, 12, 18] {
      plants = leaves
        .map(leaf => (leaf.plant.row, leaf.plant.place))
        .filter(((row, place)) => north <= row < north + 4 and west <= place < west + 6)
      if Set.of(plants).size < 2 or plants.size > leaves.size / 3 { return false }
    }
  }

  leaves.count(leaf => leaf.plant.row is 0 | 7 or leaf.plant.place is 0 | 23) <= leaves.size / 2
}
