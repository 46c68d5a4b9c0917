// Counts of insects, on one leaf and over many.

pub data Insects { aphids: u16, ladybugs: u16 }
pub data Tally { leaves: Size, aphids: Size, ladybugs: Size }

pub fn Tally.from_counts(counts: [Insects]) -> Tally {
  claim result.leaves == counts.size
  claim result.aphids == counts.sum(insects => Int(insects.aphids))
  claim result.ladybugs == counts.sum(insects => Int(insects.ladybugs))

  Tally {
    leaves: counts.size,
    aphids: counts.sum(insects => Int(insects.aphids)),
    ladybugs: counts.sum(insects => Int(insects.ladybugs)),
  }
}

// Returns the average number of aphids on a leaf, in tenths. It's rounded down, so that an average
// that's just under a threshold is never shown as having reached it.
pub fn Tally.average_tenths(self) -> Int? {
  claim (result is none) == (@leaves == 0)
  claim if result is some(tenths) { tenths * @leaves <= 10 * @aphids < (tenths + 1) * @leaves }

  if @leaves == 0 { none } else { @aphids * 10 / @leaves }
}

// Returns none if there are no ladybugs. It's rounded up, so that ladybugs that are just too few
// are never shown as enough.
pub fn Tally.aphids_per_ladybug(self) -> Int? {
  claim (result is none) == (@ladybugs == 0)
  claim if result is some(ratio) { (ratio - 1) * @ladybugs < @aphids <= ratio * @ladybugs }

  if @ladybugs == 0 { none } else { @aphids.ceil_div(@ladybugs) }
}

expect Tally { leaves: 10, aphids: 201, ladybugs: 10 }.aphids_per_ladybug() == 21
expect Tally { leaves: 100, aphids: 799, ladybugs: 0 }.average_tenths() == 79
expect Tally.from_counts([]).average_tenths() is none
