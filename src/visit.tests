// No two leaves have the same number of aphids.
fn numbered_yard() -> Yard {
  Yard.filled_by(leaf => Insects { aphids: u16(leaf.index()), ladybugs: u16(leaf.number) })
}

test "a step along a row takes 5 seconds, and one across takes 8" {
  var visit = Visit.new(numbered_yard(), 1m)
  visit.walk(:east)
  expect visit.time_left == 55s
  visit.walk(:north)
  expect visit.time_left == 47s
  expect visit.route == [gate, Plant { row: 7, place: 1 }, Plant { row: 6, place: 1 }]
}

test "the fence stops her on every side, and costs no time" {
  var visit = Visit.new(numbered_yard(), 10m)
  expect visit.walk(each(Direction.south, Direction.west)) fails :fence
  for _ in 0..23 { visit.walk(:east) }
  for _ in 0..7 { visit.walk(:north) }
  expect visit.walk(each(Direction.north, Direction.east)) fails :fence
  expect visit.time_left == 10m - 5s * 23 - 8s * 7
}

test "she can spend her last second, and no more" {
  var visit = Visit.new(numbered_yard(), 5s)
  expect visit.walk(:north) fails :out_of_time
  visit.walk(:east)
  expect visit.time_left == 0s
  expect visit.walk(:east) fails :out_of_time
}

test "a leaf that's checked twice shows the same insects, and counts once" {
  var visit = Visit.new(numbered_yard(), 5m)
  first_look = visit.turn_leaf(2)
  visit.walk(:east)
  _ = visit.turn_leaf(2)
  visit.walk(:west)
  expect first_look.is_first and visit.turn_leaf(2) == Look { ..first_look, is_first: false }
  expect visit.tally() == Tally { leaves: 2, aphids: 673 + 677, ladybugs: 4 }
  expect visit.time_left == 5m - 55s
}

test "a leaf that she has no time for stays unseen" {
  var visit = Visit.new(numbered_yard(), 29s)
  _ = visit.turn_leaf(1)
  expect visit.turn_leaf(2) fails :out_of_time
  expect visit.samples.size == 1 and visit.time_left == 14s
}

test "turning every leaf in the yard gives the truth" {
  var visit = Visit.new(numbered_yard(), 24h)
  for row in 0..8 {
    if row > 0 { visit.walk(:north) }
    for place in 0..24 {
      if place > 0 {
        visit.walk(if row % 2 == 0 { :east } else { :west })
      }

      while visit.next_unturned_leaf() is some(leaf) { _ = visit.turn_leaf(leaf.number) }
    }
  }

  expect visit.tally() == numbered_yard().truth()
}

test "steps are taken back last first, each for what it cost, as far as the gate" {
  var visit = Visit.new(numbered_yard(), 13s)
  visit.walk(:east)
  visit.walk(:north)
  expect visit.take_back_step()
  expect visit.time_left == 8s and visit.position == Plant { row: 7, place: 1 }
  expect visit.take_back_step()
  expect not visit.take_back_step()
  expect visit.time_left == 13s and visit.position == gate and visit.route == [gate]
}

test "the steps that led to a sample can't be taken back, but later ones can" {
  var visit = Visit.new(numbered_yard(), 1m)
  visit.walk(:east)
  _ = visit.turn_leaf(1)
  expect not visit.take_back_step()
  visit.walk(:north)
  expect visit.take_back_step()
  expect not visit.take_back_step()
  expect visit.time_left == 40s and visit.route.size == 2 and visit.samples.size == 1
}

type Action = step(Direction) | look(LeafNumber) | take_back

test "whatever she does, her estimate is of the different leaves that she saw" (
  actions: List<Action>,
) {
  var visit = Visit.new(numbered_yard(), 4m), seen = Set<u16>()
  for action in actions {
    match action {
      :step(direction) => visit.walk(direction) catch _ {}
      :look(number) => {
        look = visit.turn_leaf(number) catch _ { continue }
        _ = seen.add(look.sample.insects.aphids)
      }
      :take_back => _ = visit.take_back_step()
    }
  }

  expect visit.tally().leaves == seen.size
  expect visit.tally().aphids == seen.keys().sum(aphids => Int(aphids))
}
