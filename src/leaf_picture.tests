import ./layout { Leaf }
import ./tally { Insects }

type Aphids = u16 where it <= 250
type Ladybugs = u16 where it <= 30

fn picture(sample: Sample) -> Text {
  var frame = Frame.new((28, height))
  draw(edit frame, sample)
  frame.text()
}

test "every insect is drawn once" (leaf: Leaf, aphids: Aphids, ladybugs: Ladybugs) {
  drawn = picture(Sample { leaf, insects: Insects { aphids, ladybugs }, time_left: 0s })
  var dots = 0
  for count, mark in aphid_dots { dots += count * drawn.count(mark) }
  expect dots == aphids and drawn.count("●") == ladybugs
}

test "any leaf can be drawn, however crowded" (sample: Sample) {
  expect not picture(sample).contains("#")
}
