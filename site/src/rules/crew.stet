// A line crew and its truck.
import ./streets { Corner }
import ./town { Section, Switch }

pub const switching_minutes = 3
pub const patrol_minutes = 8

pub type Job =
  // Working a manual switch for an order.
  | switching(order_id: Int, Switch)
  // Going to a section, which isn't tagged until they get there.
  | heading_to(Section)
  | patrolling(Section)
  | repairing(Section)

// `minutes_on_site` counts from when the crew got to its job.
pub data Crew {
  key name: Text,
  place: Corner = streets.depot,
  job: Job? = none,
  minutes_on_site: Int = 0,
}

pub fn Crew.is_free(self) -> Bool { @job is none }

// What the brief means by a crew that's working in a section. The claims that protect crews go by
// this, and the code goes by `worksite`. It has no `else`, so a new kind of job has to be placed.
pub spec fn Crew.is_working_in(self, section: Section) -> Bool {
  match @job {
    some(:patrolling(place)) | some(:repairing(place)) => place == section
    // A switch is worked from the ground, with its line live or dead.
    some(:switching(_, _)) => false
    some(:heading_to(_)) | none => false
  }
}

// The section whose wires this crew has its hands on.
pub fn Crew.worksite(self) -> Section? {
  claim every section: Section { (result == section) == @is_working_in(section) }

  match try @job {
    :patrolling(section) | :repairing(section) => section
    else => none
  }
}

// The section that this crew is on or is going to.
pub fn Crew.section(self) -> Section? {
  if @job is some(:heading_to(section)) { section } else { @worksite() }
}

pub fn Crew.destination(self) -> Corner {
  if @job is some(:switching(_, switch)) { return streets.pole(switch) }
  streets.worksite(@section() else return @place)
}

pub fn Crew.minutes_away(self) -> Int { @place.blocks_to(@destination()) }

pub fn Crew.assign(edit self, job: Job?) {
  @job = job
  @minutes_on_site = 0
}

// The index of the free crew that could get to a place soonest.
pub fn nearest_free(crews: [Crew], place: Corner) -> Int? {
  nearest = try crews.find_min_by(crew => (not crew.is_free(), crew.place.blocks_to(place)))
  if crews[nearest].is_free() { nearest } else { none }
}

test "the nearest crew that's free is the one that's sent" {
  goal = Corner { x: 0, y: 0 }
  var crews: List<Crew> = [
    Crew { name: "Far", place: Corner { x: 9, y: 0 } },
    Crew { name: "Busy", place: goal, job: :patrolling(:slate_hill) },
    Crew { name: "Near", place: Corner { x: 4, y: 4 } },
  ]
  expect nearest_free(crews, goal) == 2
  crews[2].assign(:heading_to(:old_town))
  expect nearest_free(crews, goal) == 0 and crews[2].minutes_away() == 8
  crews[0].assign(:switching(1, :q1))
  expect nearest_free(crews, goal) is none
}
