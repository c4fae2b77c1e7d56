// Turns the street grid into shapes on the map.
import random
import ../rules/streets { Corner }
import ../rules/town { Section }

pub const width = 1220
pub const height = 800

// The river runs between this column of streets and the next.
pub const river_column = 7

pub data Point { x: F64, y: F64 }

// A place on the grid, in blocks. The waves bend the streets, as an old town's are.
pub fn at(column: F64, row: F64) -> Point {
  Point {
    x: 62.0 + column * 68.5 + 9.0 * (row * 0.75 + column * 0.2).sin(),
    y: 52.0 + row * 65.0 + 8.0 * (column * 0.55 + row * 0.3).sin(),
  }
}

pub fn point(corner: Corner) -> Point { at(F64(corner.x), F64(corner.y)) }

pub fn Point.text(self) -> Text { "{@x.to_fixed(1)} {@y.to_fixed(1)}" }

pub fn Point.translation(self) -> Text { "translate({@text()})" }

pub fn line_through(points: [Point]) -> Text { "M" + points.map(it => it.text()).join(" L") }

pub fn outline(section: Section) -> Text {
  streets.wires(section).map(wire => line_through(wire.map(point))).join(" ")
}

// The middle of each block that has houses, and the houses themselves.
pub data Housing { blocks: List<Point>, houses: List<Point> }

// Houses stand along both sides of a section's wires, and more of them where it has more customers.
pub fn housing(section: Section) -> Housing {
  var blocks = List<Point>(), plots = List<Point>()
  for wire in streets.wires(section) {
    for i in 1..wire.size {
      (from, to) = (wire[i - 1], wire[i])
      if from.x != to.x and min(from.x, to.x) == river_column { continue }
      blocks.push(beside(from, to, 0.5, 0.0))
      for along in [0.32, 0.5, 0.68] {
        plots += [beside(from, to, along, 0.22), beside(from, to, along, -0.22)]
      }
    }
  }

  var rng = random.new(Int(section))
  Housing { blocks, houses: rng.sample(plots, min(plots.size, Int(section.customers) / 15)) }
}

// The point that's part of the way `along` a block, and `aside` from its street.
fn beside(from: Corner, to: Corner, along: F64, aside: F64) -> Point {
  (across, down) = (F64(to.x - from.x), F64(to.y - from.y))
  at(F64(from.x) + across * along + down * aside, F64(from.y) + down * along + across * aside)
}

// One path that has a shape at each of the points. The shape is written in relative moves.
pub fn stamped(points: [Point], shape: Str) -> Text {
  points.map(it => "M{it.text()} {shape}").join(" ")
}

pub table label_point(section: Section) -> Point {
  :quarry_substation => at(0.05, 1.72)
  :quarry_road       => at(2.7, 0.5)
  :slate_hill        => at(2.2, 3.65)
  :chapel_street     => at(6.2, 1.65)
  :north_gate        => at(8.8, 0.65)
  :school_lane       => at(5.4, 3.65)
  :market_square     => at(9.15, 3.58)
  :abbey_substation  => at(16.0, 1.72)
  :abbey_road        => at(13.5, 0.5)
  :orchard_lane      => at(10.95, 0.65)
  :priory_fields     => at(12.9, 3.5)
  :cliff_walk        => at(15.1, 5.1)
  :kings_avenue      => at(9.85, 4.68)
  :castle_green      => at(10.0, 1.55)
  :mill_substation   => at(0.05, 9.72)
  :mill_lane         => at(2.8, 9.65)
  :weavers_row       => at(2.3, 6.5)
  :tannery_yard      => at(6.15, 8.5)
  :station_road      => at(5.25, 6.5)
  :bridge_street     => at(6.25, 7.78)
  :ferry_road        => at(6.9, 9.52)
  :harbor_substation => at(16.0, 9.72)
  :dock_road         => at(12.7, 9.65)
  :beacon_point      => at(14.9, 6.5)
  :fish_market       => at(12.15, 8.5)
  :the_strand        => at(8.9, 9.52)
  :rope_walk         => at(12.0, 6.5)
  :old_town          => at(9.1, 6.5)
}
