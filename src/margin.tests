import ./screens { box_lines, enter, lap, press, started }

test "the notebook, the box and the review give her margin, which counts plants and not leaves" {
  (walk, stated): (Text, Text) = each(
    ("", "No margin yet"),
    ("kl", "No margin yet"),
    ("1234", "Margin 8.0, from 1 plant"),
    ("1l1h2", "Margin 5.7, from 2 plants"),
    (lap, "Margin 2.0, from 16 plants"),
    (lap + "1".repeat(12), "Margin 2.0, from 16 plants"),
    (lap + "234", "Margin 2.0, from 16 plants"),
  )
  var state = started(5)
  expect press(edit state, walk).lines()[17].ends_with(stated)
  expect box_lines(press(edit state, enter))[1] == stated
  expect press(edit state, "w").contains("{stated}.")
}

test "her margin comes from the threshold of her exercise" {
  var state = started(5, :hot_spots)
  for keys in [lap, enter, "r"] {
    screen = press(edit state, keys)
    expect screen.contains("9.7 aphids a leaf") and screen.contains("Margin 1.3, from 16 plants")
  }
}
