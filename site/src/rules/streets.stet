// Where things are. The streets form a grid, and the lines run along them from corner to corner.
import ./town { Section, Switch }

pub const last_column = 16
pub const last_row = 10

pub data Corner { x: Int, y: Int }

pub const depot = Corner { x: 6, y: 5 }

// A crew drives one block in a minute.
pub fn Corner.blocks_to(self, other: Corner) -> Int { (@x - other.x).abs() + (@y - other.y).abs() }

// The next corner on the way to `goal`.
pub fn Corner.toward(self, goal: Corner) -> Corner {
  if @x != goal.x { return Corner { ..self, x: @x + (goal.x - @x).clamp(-1, 1) } }
  Corner { ..self, y: @y + (goal.y - @y).clamp(-1, 1) }
}

// Every corner on the way to `goal`, with both ends.
pub fn Corner.route_to(self, goal: Corner) -> List<Corner> {
  var here = self, route: List<Corner> = [self]
  while here != goal {
    here = here.toward(goal)
    route.push(here)
  }

  route
}

// The corner where a switch's pole stands.
pub fn pole(switch: Switch) -> Corner { corner(pole_at(switch)) }

// The corner where a crew parks to work on a section.
pub fn worksite(section: Section) -> Corner { corner(hub(section)) }

// A section's wires go from its worksite to each of its switches, and down any side streets.
pub fn wires(section: Section) -> List<List<Corner>> {
  ends = section.switches().map(pole) + side_streets(section).map(corner)
  ends.map(end => worksite(section).route_to(end))
}

fn corner(place: (Int, Int)) -> Corner { Corner { x: place.0, y: place.1 } }

table pole_at(switch: Switch) -> (Int, Int) {
  :qb => (1, 1)
  :q1 => (2, 2)
  :q2 => (4, 1)
  :q3 => (7, 1)
  :q4 => (5, 2)
  :q5 => (7, 3)
  :ab => (15, 1)
  :a1 => (12, 1)
  :a2 => (14, 2)
  :a3 => (15, 4)
  :a4 => (12, 4)
  :a5 => (11, 3)
  :mb => (1, 9)
  :m1 => (2, 8)
  :m2 => (4, 9)
  :m3 => (5, 8)
  :m4 => (6, 7)
  :m5 => (6, 9)
  :hb => (15, 9)
  :h1 => (14, 8)
  :h2 => (12, 9)
  :h3 => (10, 9)
  :h4 => (11, 8)
  :h5 => (10, 7)
  :t1 => (1, 5)
  :t2 => (10, 0)
  :t3 => (8, 5)
  :t4 => (4, 5)
  :t5 => (16, 6)
  :t6 => (11, 5)
  :t7 => (8, 10)
}

table hub(section: Section) -> (Int, Int) {
  :quarry_substation => (0, 1)
  :quarry_road       => (2, 1)
  :slate_hill        => (2, 3)
  :chapel_street     => (5, 1)
  :north_gate        => (8, 0)
  :school_lane       => (5, 3)
  :market_square     => (8, 3)
  :abbey_substation  => (16, 1)
  :abbey_road        => (14, 1)
  :orchard_lane      => (11, 0)
  :priory_fields     => (14, 4)
  :cliff_walk        => (16, 4)
  :kings_avenue      => (11, 4)
  :castle_green      => (11, 2)
  :mill_substation   => (0, 9)
  :mill_lane         => (2, 9)
  :weavers_row       => (2, 7)
  :tannery_yard      => (5, 9)
  :station_road      => (5, 7)
  :bridge_street     => (7, 7)
  :ferry_road        => (7, 10)
  :harbor_substation => (16, 9)
  :dock_road         => (14, 9)
  :beacon_point      => (14, 7)
  :fish_market       => (11, 9)
  :the_strand        => (9, 10)
  :rope_walk         => (11, 7)
  :old_town          => (9, 7)
}

table side_streets(section: Section) -> List<(Int, Int)> {
  :slate_hill    => [(3, 3)]
  :chapel_street => [(5, 0)]
  :market_square => [(9, 3)]
  :kings_avenue  => [(10, 4)]
  :castle_green  => [(9, 2)]
  :weavers_row   => [(3, 7)]
  :tannery_yard  => [(5, 10)]
  :bridge_street => [(7, 5)]
  :fish_market   => [(11, 10)]
  :rope_walk     => [(13, 6)]
  :old_town      => [(9, 8)]
  else           => []
}
