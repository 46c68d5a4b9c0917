import ./layout { gate }
import ./tally { Insects }
import ./yard { Yard }

const eight_a_leaf = Threshold { aphids_per_leaf: 8, aphids_per_ladybug: 20 }

fn yard_with_clean_gate() -> Yard {
  Yard.filled_by(leaf => Insects { aphids: if leaf.plant == gate { 0 } else { 12 }, ladybugs: 0 })
}

test "the answer is judged by the whole yard, and not by her sample" {
  var ended = Visit.new(yard_with_clean_gate(), 1m)
  _ = ended.turn_leaf(1)
  decision = each(Decision.all)
  verdict = judge(ended, eight_a_leaf, decision)
  expect verdict.found.suggested == :wait and verdict.needed == :treat
  expect verdict.is_right() == (decision == :treat)
}

test "one aphid in the whole yard can decide the answer" {
  (last_leaf_aphids, needed) = each((u16(7), Decision.wait), (u16(8), Decision.treat))
  hidden = Yard.filled_by(leaf => {
    Insects { aphids: if leaf.index() == 767 { last_leaf_aphids } else { 8 }, ladybugs: 0 }
  })

  verdict = judge(Visit.new(hidden, 0s), eight_a_leaf, needed)
  expect verdict.is_right() and verdict.found.suggested is none
}
