// What the crews do: drive, patrol and repair.
part of shift

// Why a crew can't be sent to a section.
pub type NoDispatch = section_is_live | already_attended | no_free_crew

pub fn Shift.crew_on(self, section: Section) -> read Crew? {
  @crews.first_where(crew => crew.section() == section)
}

pub fn Shift.has_free_crew(self) -> Bool { @crews.any(crew => crew.is_free()) }

// The minutes of repair that are left in a section, once a crew has found the fault there.
pub fn Shift.repair_left(self, section: Section) -> Int? {
  @faults()[try @damage.found_in(section)].minutes_left()
}

// The index of the crew that would be sent to a section. It fails with a NoDispatch if none would.
pub fn Shift.crew_for(self, section: Section) -> Int {
  if @network.is_live(section) { fail NoDispatch.section_is_live }
  if @crew_on(section) is not none { fail NoDispatch.already_attended }
  nearest_free(@crews, streets.worksite(section)) else fail NoDispatch.no_free_crew
}

// Sends the nearest free crew to patrol a dark section, and to repair what it finds.
pub fn Shift.send_crew(edit self, section: Section) {
  index = @crew_for(section)
  @crews[index].assign(:heading_to(section))
  @record(:dispatched(index, section))
  if @crews[index].minutes_away() == 0 { @arrive(index, section) }
}

// Takes a crew off its job. That cancels its order, but a repair keeps the work that has been done.
pub fn Shift.call_off(edit self, index: Int) {
  if @crews[index].job is some(:switching(order_id, _)) { return @cancel(order_id) }
  section = @crews[index].section() else return
  @release(index)
  @record(:called_off(index, section))
}

fn Shift.work_crews(edit self) {
  for index in 0..@crews.size {
    if @crews[index].minutes_away() > 0 { @drive(index) } else { @work(index) }
  }
}

fn Shift.drive(edit self, index: Int) {
  place = @crews[index].place.toward(@crews[index].destination())
  @crews[index].place = place
  seen = @damage.read_poles_at(place, @minute())
  @record_all(seen)
  if @crews[index].minutes_away() == 0 and @crews[index].job is some(:heading_to(section)) {
    @arrive(index, section)
  }
}

// A crew tags a section before it touches the wires, and can't if the power has come back.
fn Shift.arrive(edit self, index: Int, section: Section) {
  proved require @crews.get(index)?.job == :heading_to(section)

  is_found = @repair_left(section) is not none
  if not @network.tag(section) {
    @crews[index].assign(none)
    @record(:stood_down(index, section))
    return
  }

  @crews[index].assign(if is_found { :repairing(section) } else { :patrolling(section) })
}

fn Shift.work(edit self, index: Int) {
  job = @crews[index].job else return
  @crews[index].minutes_on_site += 1
  match job {
    :patrolling(section) if @crews[index].minutes_on_site >= patrol_minutes =>
      @finish_patrol(index, section)
    :repairing(section) => @repair(index, section)
    else => {}
  }
}

// Whatever a crew's job is called, it can't get any work done on a section unless this is so.
spec fn Shift.is_held_dead(self, section: Section) -> Bool {
  @network.tagged.has(section) and not has_power(@network.closed, section)
}

fn Shift.finish_patrol(edit self, index: Int, section: Section) {
  proved require @is_held_dead(section) and @crews.get(index)?.job == :patrolling(section)

  if @damage.patrol(@network, section, @minute()) is some(found) {
    @crews[index].assign(:repairing(section))
    @record(:found(index, found))
  } else {
    @release(index)
    @record(:cleared(index, section))
  }
}

fn Shift.repair(edit self, index: Int, section: Section) {
  proved require @is_held_dead(section)

  mended = @damage.repair(section, @minute()) else return
  @release(index)
  @record(:repaired(index, mended))
}

// Frees a crew, and lifts its tag once nobody is on the wires.
fn Shift.release(edit self, index: Int) {
  worksite = @crews[index].worksite()
  @crews[index].assign(none)
  if worksite is some(section) and @crews.all(crew => crew.worksite() != section) {
    @network.untag(section)
  }
}
