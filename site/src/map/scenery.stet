// The parts of the map that never change: the sea, the river, the streets and the woods.
import random
import ../rules/streets { last_column, last_row }
import ./geometry { Point, at, line_through, river_column, stamped }

// The middle of each wood, in blocks.
const woods = [
  (0.2, 3.6), (3.4, 2.1), (0.1, 7.3), (3.0, 5.0), (13.0, 2.3), (13.3, 5.1), (15.3, 2.7), (9.6, 5.6),
  (3.5, 7.9), (13.0, 7.9), (1.5, 10.0), (3.2, -0.3),
]

pub view Scenery() {
  <g class="scenery" aria-hidden="true">
    <path class="sea" d="{shore(0.0)} V1400 H-600 Z"/>
    for depth in 1..=3 { <path class="wave" d={shore(F64(depth) * 0.26)}/> }
    <path class="river" d={river()}/>
    <path class="streets" d={street_grid()}/>
    <path class="trees" d={stamped(trees(), "m0 -7 l5.5 12 h-11 z")}/>
    <text class="water-name" transform={at(12.5, 11.15).translation()}>"Wickhaven Bay"</text>
    <g class="depot" transform={geometry.point(streets.depot).translation()}>
      <path d="M-24 -12 v-12 l12 -7 v7 l12 -7 v7 l12 -7 v7 h12 v12 z"/>
      <text y="-37">"Depot"</text>
    </g>
  </g>
}

fn shore(depth: F64) -> Text {
  line_through(List.filled_by(129, i => {
    column = F64(i) / 4.0 - 8.0
    at(column, 10.58 + depth + 0.07 * (column * 1.9 + depth * 4.0).sin())
  }))
}

fn river() -> Text {
  line_through(List.filled_by(73, i => {
    row = F64(i) / 4.0 - 7.0
    at(F64(river_column) + 0.5 + 0.07 * (row * 1.7).sin(), row)
  }))
}

fn street_grid() -> Text {
  across = List.filled_by(
    last_row + 1,
    row => line_through(List.filled_by(last_column + 1, column => at(F64(column), F64(row)))),
  )
  down = List.filled_by(
    last_column + 1,
    column => line_through(List.filled_by(last_row + 1, row => at(F64(column), F64(row)))),
  )
  (across + down).join(" ")
}

fn trees() -> List<Point> {
  var rng = random.new(7), found = List<Point>()
  for (column, row) in woods {
    for _ in 0..9 {
      found.push(at(column + rng.float() - 0.5, row + (rng.float() - 0.5) * 0.7))
    }
  }

  found
}
