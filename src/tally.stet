// Counts of insects, on one leaf and over many.

pub data Insects { aphids: u16, ladybugs: u16 }
pub data Tally { leaves: Size, aphids: Size, ladybugs: Size }

pub fn Tally.from_counts(counts: [Insects]) -> Tally {
  claim result.leaves == counts.size
  claim result.aphids == counts.sum(insects => Int(insects.aphids))
  claim result.ladybugs == counts.sum(insects => Int(insects.ladybugs))

  Tally {
    leaves: counts.size,
    aphids: counts.sum(insects => Int(insects.aphids)),
    ladybugs: counts.sum(insects => Int(insects.ladybugs)),
  }
}

// Returns the average number of aphids on a leaf, in tenths. It's rounded down, so that an average
// that's just under a threshold is never shown as having reached it.
pub fn Tally.average_tenths(self) -> Int? {
  if @leaves == 0 { none } else { @aphids * 10 / @leaves }
}

expect Tally { leaves: 100, aphids: 799, ladybugs: 0 }.average_tenths() == 79
expect Tally.from_counts([]).average_tenths() is none
