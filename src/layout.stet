// The shape that every yard has: rows of plants inside a fence, with a gate at one corner.

pub const row_count = 8
pub const plants_per_row = 24

// Rows run from west to east, and row 0 is the northernmost.
pub type Row = Int where 0 <= it < row_count
pub type Place = Int where 0 <= it < plants_per_row
pub data Plant { row: Row, place: Place }

pub const gate = Plant { row: row_count - 1, place: 0 }

pub table Direction | rows: Int | places: Int {
  north             | -1        | 0
  south             | 1         | 0
  west              | 0         | -1
  east              | 0         | 1
}

// Returns none where the fence is in the way.
pub fn Plant.neighbor(self, direction: Direction) -> Plant? {
  claim (result is none) == match direction {
    :north => @row == 0
    :south => @row == 7
    :west => @place == 0
    :east => @place == 23
  }

  claim if result is some(next) {
    (next.row - @row, next.place - @place) == match direction {
      :north => (-1, 0)
      :south => (1, 0)
      :west => (0, -1)
      :east => (0, 1)
    }
  }

  row = try Row.of(@row + direction.rows)
  place = try Place.of(@place + direction.places)
  Plant { row, place }
}

// The direction of the step from this plant to one that's next to it.
pub fn Plant.direction_to(self, next: Plant) -> Direction {
  claim every direction: Direction {
    if @neighbor(direction) == next { result == direction }
  }

  if next.row < @row { return :north }
  if next.row > @row { return :south }
  if next.place < @place { :west } else { :east }
}

pub fn Plant.is_beside_fence(self) -> Bool {
  claim result == any direction: Direction { @neighbor(direction) is none }

  @row == 0 or @row == row_count - 1 or @place == 0 or @place == plants_per_row - 1
}

pub fn all_plants() -> List<Plant> {
  var plants = List<Plant>()
  for row in 0..row_count {
    for place in 0..plants_per_row { plants.push(Plant { row, place }) }
  }

  plants
}

// A scout can reach this many leaves on each plant.
pub const leaves_per_plant = 4
pub const leaf_count = row_count * plants_per_row * leaves_per_plant

pub type LeafNumber = Int where 1 <= it <= leaves_per_plant
pub data Leaf { plant: Plant, number: LeafNumber }

pub fn Plant.leaves(self) -> List<Leaf> {
  claim result.size == 4
    and every at, leaf in result { leaf.plant == self and leaf.number == at + 1 }

  var leaves = List<Leaf>()
  for number in 1..=leaves_per_plant { leaves.push(Leaf { plant: self, number }) }
  leaves
}

// Lists the leaves in the order of their `index`.
pub fn all_leaves() -> List<Leaf> { all_plants().flat_map(plant => plant.leaves()) }

pub fn Leaf.index(self) -> Size {
  claim result < leaf_count

  (@plant.row * plants_per_row + @plant.place) * leaves_per_plant + @number - 1
}

// No two leaves share a place in a yard's counts.
pub proof fn indexes_differ(one: Leaf, other: Leaf) {
  claim (one.index() == other.index()) == (one == other)
}

expect all_leaves().map(leaf => leaf.index()) == List.filled_by(leaf_count, index => index)
