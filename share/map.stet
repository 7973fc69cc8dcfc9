// The city is drawn as a honeycomb, with one tile for each neighborhood. Odd rows sit half a tile
// to the right.

pub const column_count = 12
pub const row_count = 10

pub type Column = Int where 0 <= it < column_count
pub type Row = Int where 0 <= it < row_count

pub data Tile { column: Column, row: Row }

pub type NeighborhoodName = Text
  where not it.is_blank() and it.char_count() <= 40, "Enter a name of up to 40 characters."

pub data Neighborhood { key id: Int, name: NeighborhoodName, tile: Tile }

// How far the tile's left edge is from the map's, in half tiles.
pub fn Tile.half_steps(self) -> Int { 2 * @column + @row % 2 }

// How many steps it takes to walk from one tile to the other. Tiles that touch are 1 apart.
pub fn Tile.distance_to(self, other: Tile) -> Int {
  down = (@row - other.row).abs()
  across = (@half_steps() - other.half_steps()).abs()
  down + max(0, across - down) / 2
}

// The tiles that are taken and those that touch them, row by row. An empty map starts in the
// middle.
pub fn with_room_to_grow(city: [Neighborhood]) -> List<Tile> {
  var taken = city.map(place => place.tile), tiles = List<Tile>()
  if taken.is_empty() {
    taken.push(Tile { column: column_count / 2, row: row_count / 2 })
  }

  for row in 0..row_count {
    for column in 0..column_count {
      tile = Tile { column, row }
      if taken.any(other => other.distance_to(tile) <= 1) { tiles.push(tile) }
    }
  }

  tiles
}

test "a tile touches the six around it" {
  middle = Tile { column: 4, row: each(3, 4) }
  var touching = 0
  for row in 0..row_count {
    for column in 0..column_count {
      if middle.distance_to(Tile { column, row }) == 1 { touching += 1 }
    }
  }

  expect touching == 6
}

expect Tile { column: 0, row: 1 }.distance_to(Tile { column: 1, row: 0 }) == 1
expect Tile { column: 1, row: 1 }.distance_to(Tile { column: 0, row: 0 }) == 2
