test "a step along a row takes 5 seconds, and one across takes 8" {
  var visit = Visit.new(1m)
  visit.walk(:east)
  expect visit.time_left == 55s
  visit.walk(:north)
  expect visit.time_left == 47s
  expect visit.route == [gate, Plant { row: 7, place: 1 }, Plant { row: 6, place: 1 }]
}

test "the fence stops her on every side, and costs no time" {
  var visit = Visit.new(10m)
  expect visit.walk(each(Direction.south, Direction.west)) fails :fence
  for _ in 0..23 { visit.walk(:east) }
  for _ in 0..7 { visit.walk(:north) }
  expect visit.walk(each(Direction.north, Direction.east)) fails :fence
  expect visit.time_left == 10m - 5s * 23 - 8s * 7
}

test "she can spend her last second, and no more" {
  var visit = Visit.new(5s)
  expect visit.walk(:north) fails :out_of_time
  visit.walk(:east)
  expect visit.time_left == 0s
  expect visit.walk(:east) fails :out_of_time
}
