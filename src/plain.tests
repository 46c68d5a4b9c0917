// Slow, obvious versions of the rules, written from NOTES.md, for the tests to compare the screens
// with. They share no logic with the program, so that one slip can't change both.
import ./layout { Leaf, Plant, all_plants }
import ./yard { Yard }

pub data Count { leaves: Int = 0, aphids: Int = 0, ladybugs: Int = 0 }

pub fn count(yard: Yard, leaves: [Leaf]) -> Count {
  var total = Count { leaves: leaves.size }
  for leaf in leaves {
    insects = yard.counts[96 * leaf.plant.row + 4 * leaf.plant.place + leaf.number - 1]
    total.aphids += insects.aphids
    total.ladybugs += insects.ladybugs
  }

  total
}

pub fn count_all(yard: Yard) -> Count {
  Count {
    leaves: 768,
    aphids: yard.counts.sum(insects => Int(insects.aphids)),
    ladybugs: yard.counts.sum(insects => Int(insects.ladybugs)),
  }
}

pub fn Count.answer(self, aphids_per_leaf: Int) -> Text {
  if @leaves == 0 { return "nothing" }
  if @aphids / @leaves < aphids_per_leaf { return "Wait" }
  if @ladybugs * 20 >= @aphids { "Return" } else { "Treat" }
}

pub fn Count.average(self) -> Text {
  if @leaves == 0 { "-" } else { "{@aphids / @leaves}.{@aphids % @leaves * 10 / @leaves}" }
}

pub fn is_covered(leaves: [Leaf]) -> Bool {
  var counts = List<Int>()
  for north in [0, 4] {
    for west in [0, 6, 12, 18] {
      plants = leaves
        .map(leaf => (leaf.plant.row, leaf.plant.place))
        .filter(((row, place)) => north <= row < north + 4 and west <= place < west + 6)
      if Set.of(plants).size < 2 { return false }
      counts.push(plants.size)
    }
  }

  if counts.any(one => counts.any(other => one > 2 * other)) { return false }
  leaves.count(leaf => leaf.plant.row is 0 | 7 or leaf.plant.place is 0 | 23) <= leaves.size / 2
}

pub fn Count.ladybug_ratio(self) -> Text {
  if @leaves == 0 { return "- ladybugs" }
  if @ladybugs == 0 { return "no ladybugs" }
  if @aphids == 0 { return "ladybugs, and no aphids" }
  ratio = (@aphids + @ladybugs - 1) / @ladybugs
  if ratio == 1 { "1 ladybug per 1 aphid" } else { "1 ladybug per {ratio} aphids" }
}

pub fn Count.summary(self) -> Text {
  if @leaves == 0 { return "nothing, since no leaf was turned" }
  "{@average()} aphids a leaf, {@ladybug_ratio()}"
}

fn plant_count(leaves: [Leaf]) -> Int {
  all_plants().count(plant => leaves.any(leaf => leaf.plant == plant))
}

fn margin_tenths(leaves: [Leaf], aphids_per_leaf: Int) -> Int {
  var tenths = 0
  while F64(tenths) * F64(plant_count(leaves)).sqrt() < F64(10 * aphids_per_leaf) { tenths += 1 }
  tenths
}

pub fn margin(leaves: [Leaf], aphids_per_leaf: Int) -> Text {
  if leaves.is_empty() { return "No margin yet" }
  tenths = margin_tenths(leaves, aphids_per_leaf)
  "Margin {tenths / 10}.{tenths % 10}, from {plant_count(leaves).with_noun("plant", "plants")}"
}

pub fn standing(yard: Yard, leaves: [Leaf], aphids_per_leaf: Int) -> Text {
  if not is_covered(leaves) { return "Not covered yet" }
  found = count(yard, leaves)
  over = 10 * found.aphids / found.leaves - 10 * aphids_per_leaf
  tenths = margin_tenths(leaves, aphids_per_leaf)
  if over + tenths >= 0 and not (over - tenths >= 0) { return "Aphids too close to call" }
  for ratio in 16..=25 {
    if over >= 0 and found.ladybug_ratio() == "1 ladybug per {ratio} aphids" {
      return "Ladybugs too close to call"
    }
  }

  "Enough to decide"
}

// How the map marks a plant, as its legend says.
pub fn mark(aphids: Int, leaves: Int, aphids_per_leaf: Int) -> Text {
  match 2 * aphids / (leaves * aphids_per_leaf) {
    0 => "."
    1 => "o"
    2..=3 => "O"
    4..=7 => "#"
    else => "%"
  }
}

pub data Scout {
  seconds: Int,
  row: Int = 7,
  place: Int = 0,
  turned: List<Leaf> = [],
  // The notebook's count of leaves and the seconds left, after every look.
  looks: List<(Int, Int)> = [],
  // The rows, places and seconds of each step since her last new leaf.
  recent_steps: List<(Int, Int, Int)> = [],
  steps_on_route: Int = 0,
}

pub fn Scout.leaf(self, number: Int) -> Leaf {
  Leaf { plant: Plant { row: @row, place: @place }, number }
}

pub fn Scout.press(edit self, key: Char) {
  match key {
    'h' => @step(0, -1, 5)
    'l' => @step(0, 1, 5)
    'k' => @step(-1, 0, 8)
    'j' => @step(1, 0, 8)
    'u' => if @recent_steps.pop() is some((rows, places, seconds)) {
      @row -= rows
      @place -= places
      @seconds += seconds
      @steps_on_route -= 1
    }
    ' ' => if [1, 2, 3, 4].first_where(number => not @turned.has(@leaf(number))) is some(number) {
      @turn(number)
    }
    '1'..='4' => @turn(Int(key) - Int('0'))
    else => {}
  }
}

pub fn Scout.notice_after_u(self) -> Text {
  var after = copy self
  after.press('u')
  if after.seconds < 15 { return "Time's up. Press Enter to recommend." }
  if after.steps_on_route < @steps_on_route { return "You took back a step." }
  if @steps_on_route == 0 { return "There's no step to take back." }
  "You can't take back a step that led to a sample."
}

fn Scout.step(edit self, rows: Int, places: Int, seconds: Int) {
  if 0 <= @row + rows < 8 and 0 <= @place + places < 24 and seconds <= @seconds {
    @row += rows
    @place += places
    @seconds -= seconds
    @recent_steps.push((rows, places, seconds))
    @steps_on_route += 1
  }
}

fn Scout.turn(edit self, number: Int) {
  if @seconds < 15 { return }
  @seconds -= 15
  if not @turned.has(@leaf(number)) { @recent_steps.clear() }
  _ = @turned.push_unique(@leaf(number))
  @looks.push((@turned.size, @seconds))
}

fn clock(seconds: Int) -> Text { "{seconds / 60}:{seconds % 60 / 10}{seconds % 10}" }

pub fn Scout.timing(self, yard: Yard, aphids_per_leaf: Int) -> Text {
  for (leaves, seconds) in @looks {
    spent = seconds - @seconds
    if spent > 180 and standing(yard, @turned[..leaves], aphids_per_leaf) == "Enough to decide" {
      return "Timing: late You had seen enough at leaf {leaves}, and went on for {clock(spent)}."
    }
  }

  if standing(yard, @turned, aphids_per_leaf) == "Enough to decide" {
    "Timing: good You had seen enough, and stopped with {clock(@seconds)} left."
  } else if @seconds >= 180 {
    "Timing: early You hadn't seen enough, and stopped with {clock(@seconds)} left."
  } else {
    "Timing: ran out You hadn't seen enough, but had little or no time left."
  }
}
