// Whether she has seen enough. This module only sees her samples and the threshold, so neither an
// unturned leaf nor her answer can affect it.
import ./coverage
import ./margin
import ./tally { Tally }
import ./threshold { Threshold }
import ./visit { Sample }

// With this many aphids per ladybug, or any number between, she can't tell Treat from Return.
pub const lowest_close_ratio = 16
pub const highest_close_ratio = 25

pub table Standing | title: Str {
  not_covered      | "Not covered yet"
  aphids_close     | "Aphids too close to call"
  ladybugs_close   | "Ladybugs too close to call"
  enough           | "Enough to decide"
}

pub fn of(samples: [Sample], threshold: Threshold) -> Standing {
  spec found = Tally.from_counts(samples.map(sample => sample.insects))
  spec is_covered = coverage.measure(samples.map(sample => sample.leaf)).is_good()
  claim (result == :not_covered) == not is_covered
  claim if is_covered {
    margin.of(samples, threshold) is some(allowed)
      and result == of_covered(found, allowed.tenths, threshold)
  }

  if not coverage.measure(samples.map(sample => sample.leaf)).is_good() { return :not_covered }
  measured = margin.of(samples, threshold) else panic("good coverage takes leaves")
  of_covered(Tally.from_counts(samples.map(sample => sample.insects)), measured.tenths, threshold)
}

// This goes by the rounded numbers that she sees, so that she can work it out for herself.
fn of_covered(found: Tally, margin_tenths: Int, threshold: Threshold) -> Standing {
  spec limit = 10 * threshold.aphids_per_leaf
  claim result != :not_covered
  claim found.average_tenths() is some(tenths)
    and (result == :aphids_close) == (limit - margin_tenths <= tenths < limit + margin_tenths)
  claim if result != :aphids_close {
    (result == :ladybugs_close)
      == (threshold.decide(found) != :wait
        and 15 * found.ladybugs < found.aphids <= 25 * found.ladybugs)
  }

  // She's never told that it's enough while an average within her margin would change her mind
  // about waiting.
  claim if result == :enough and found.average_tenths() is some(tenths) {
    every other in tenths - margin_tenths..=tenths + margin_tenths {
      (other < limit) == (threshold.decide(found) == :wait)
    }
  }

  average = found.average_tenths() else panic("good coverage takes leaves")
  line = 10 * threshold.aphids_per_leaf
  if average - margin_tenths < line <= average + margin_tenths { return :aphids_close }
  is_ratio_close =
    found.aphids_per_ladybug() is some(ratio) and lowest_close_ratio <= ratio <= highest_close_ratio
  if average >= line and is_ratio_close { :ladybugs_close } else { :enough }
}
