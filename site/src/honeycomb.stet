// Draws the city's tiles. Each screen that has a map says what goes on them.
import ../../share/map { Tile }

// The part of the grid that some tiles take up. Widths are in half tiles, and heights in rows.
pub data Frame { left: Int, top: Int, width: Int, height: Int }

pub fn Frame.around(tiles: [Tile]) -> Frame {
  (lefts, rows) = (tiles.map(tile => tile.half_steps()), tiles.map(tile => Int(tile.row)))
  (left, top) = (lefts.min() else 0, rows.min() else 0)
  Frame { left, top, width: (lefts.max() else 0) - left + 2, height: (rows.max() else 0) - top + 1 }
}

pub view Honeycomb(label: Str, tiles: [Tile], tile: view(Tile)) {
  live frame = Frame.around(tiles)

  <div class="honeycomb" role="group" aria-label={label}>
    <div class="tiles" style.--across="{@frame.width}" style.--down="{@frame.height}">
      for spot in tiles key (spot.row, spot.column) {
        <div
          class="spot"
          style.--x="{spot.half_steps() - @frame.left}"
          style.--y="{spot.row - @frame.top}"
        >
          tile(spot)
        </div>
      }
    </div>
  </div>
}
