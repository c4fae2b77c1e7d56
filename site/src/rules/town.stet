// The power lines of Wickhaven. Switches cut them into sections, and each of four substations
// normally feeds one circuit.

pub table Circuit | label: Str | source: Section    | breaker: Switch {
  quarry          | "Quarry"   | :quarry_substation | :qb
  abbey           | "Abbey"    | :abbey_substation  | :ab
  mill            | "Mill"     | :mill_substation   | :mb
  harbor          | "Harbor"   | :harbor_substation | :hb
}

// `circuit` is the one that normally feeds a section, and `amps` is what its customers draw.
pub table Section   | label: Str          | circuit: Circuit | customers: u16 | amps: u16 {
  quarry_substation | "Quarry substation" | :quarry          | 0              | 0
  quarry_road       | "Quarry Road"       | :quarry          | 210            | 40
  slate_hill        | "Slate Hill"        | :quarry          | 260            | 40
  chapel_street     | "Chapel Street"     | :quarry          | 340            | 55
  north_gate        | "North Gate"        | :quarry          | 180            | 30
  school_lane       | "School Lane"       | :quarry          | 310            | 50
  market_square     | "Market Square"     | :quarry          | 290            | 65
  abbey_substation  | "Abbey substation"  | :abbey           | 0              | 0
  abbey_road        | "Abbey Road"        | :abbey           | 230            | 40
  orchard_lane      | "Orchard Lane"      | :abbey           | 280            | 45
  priory_fields     | "Priory Fields"     | :abbey           | 320            | 60
  cliff_walk        | "Cliff Walk"        | :abbey           | 150            | 25
  kings_avenue      | "King's Avenue"     | :abbey           | 410            | 65
  castle_green      | "Castle Green"      | :abbey           | 220            | 35
  mill_substation   | "Mill substation"   | :mill            | 0              | 0
  mill_lane         | "Mill Lane"         | :mill            | 240            | 55
  weavers_row       | "Weavers' Row"      | :mill            | 380            | 55
  tannery_yard      | "Tannery Yard"      | :mill            | 190            | 45
  station_road      | "Station Road"      | :mill            | 360            | 60
  bridge_street     | "Bridge Street"     | :mill            | 170            | 30
  ferry_road        | "Ferry Road"        | :mill            | 200            | 35
  harbor_substation | "Harbor substation" | :harbor          | 0              | 0
  dock_road         | "Dock Road"         | :harbor          | 200            | 60
  beacon_point      | "Beacon Point"      | :harbor          | 140            | 25
  fish_market       | "Fish Market"       | :harbor          | 250            | 50
  the_strand        | "The Strand"        | :harbor          | 270            | 40
  rope_walk         | "Rope Walk"         | :harbor          | 430            | 65
  old_town          | "Old Town"          | :harbor          | 390            | 60
}

// A breaker trips by itself on a fault, and can be worked remotely too.
pub type Control = breaker | remote | manual

// `near` is the side that's normally toward the substation, and `rating` is the most amps that the
// line through a switch may carry. The ties, t1 to t7, join neighboring circuits.
pub table Switch | control: Control | near: Section      | far: Section   | rating: u16 {
  qb             | :breaker         | :quarry_substation | :quarry_road   | 450
  q1             | :manual          | :quarry_road       | :slate_hill    | 200
  q2             | :remote          | :quarry_road       | :chapel_street | 380
  q3             | :manual          | :chapel_street     | :north_gate    | 180
  q4             | :remote          | :chapel_street     | :school_lane   | 280
  q5             | :manual          | :school_lane       | :market_square | 200
  ab             | :breaker         | :abbey_substation  | :abbey_road    | 450
  a1             | :manual          | :abbey_road        | :orchard_lane  | 200
  a2             | :remote          | :abbey_road        | :priory_fields | 380
  a3             | :manual          | :priory_fields     | :cliff_walk    | 180
  a4             | :remote          | :priory_fields     | :kings_avenue  | 280
  a5             | :manual          | :kings_avenue      | :castle_green  | 120
  mb             | :breaker         | :mill_substation   | :mill_lane     | 450
  m1             | :manual          | :mill_lane         | :weavers_row   | 200
  m2             | :remote          | :mill_lane         | :tannery_yard  | 380
  m3             | :manual          | :tannery_yard      | :station_road  | 280
  m4             | :manual          | :station_road      | :bridge_street | 120
  m5             | :remote          | :tannery_yard      | :ferry_road    | 180
  hb             | :breaker         | :harbor_substation | :dock_road     | 450
  h1             | :manual          | :dock_road         | :beacon_point  | 180
  h2             | :remote          | :dock_road         | :fish_market   | 380
  h3             | :manual          | :fish_market       | :the_strand    | 180
  h4             | :remote          | :fish_market       | :rope_walk     | 280
  h5             | :manual          | :rope_walk         | :old_town      | 200
  t1             | :manual          | :slate_hill        | :weavers_row   | 150
  t2             | :remote          | :north_gate        | :orchard_lane  | 150
  t3             | :remote          | :market_square     | :old_town      | 150
  t4             | :remote          | :school_lane       | :station_road  | 180
  t5             | :manual          | :cliff_walk        | :beacon_point  | 150
  t6             | :remote          | :kings_avenue      | :rope_walk     | 180
  t7             | :manual          | :ferry_road        | :the_strand    | 150
}

// The sections that have customers.
pub const districts: List<Section> = Section.all.filter(section => not section.is_source())

pub fn Section.is_source(self) -> Bool { @circuit.source == self }

pub fn Section.switches(self) -> List<Switch> {
  claim every switch: Switch { result.has(switch) == switch.touches(self) }

  Switch.all.filter(switch => switch.touches(self))
}

pub fn Switch.label(self) -> Text { @name.upper_ascii() }

// A tie is normally open, and every other switch is normally closed.
pub fn Switch.is_tie(self) -> Bool { @near.circuit != @far.circuit }

pub fn Switch.needs_crew(self) -> Bool { @control == :manual }

pub fn Switch.touches(self, section: Section) -> Bool { @near == section or @far == section }

// The section on the other side of this switch from one that it touches.
pub fn Switch.across(self, section: Section) -> Section {
  if section == @near { @far } else { @near }
}

pub fn customers_in(sections: [Section]) -> Int { sections.sum(section => Int(section.customers)) }

expect districts.size == 24 and customers_in(districts) == 6420
expect Switch.all.filter(switch => switch.is_tie()) == [:t1, :t2, :t3, :t4, :t5, :t6, :t7]
expect Section.school_lane.switches() == [:q4, :q5, :t4]
expect Circuit.all.all(circuit => circuit.source.switches() == [circuit.breaker])
