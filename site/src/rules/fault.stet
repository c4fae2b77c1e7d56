// A fault, and what the console has worked out about where it is.
import ./town { Circuit, Section, Switch }

pub table Cause | label: Str            | sighting: Str                                        | repair_minutes: Int {
  limb          | "Fallen branch"       | "There's a branch on the wires, and it was sparking" | 30
  insulator     | "Shattered insulator" | "Lightning hit a pole and something shattered"       | 40
  wire          | "Wire down"           | "There's a wire lying in the road"                   | 55
  pole          | "Broken pole"         | "A tree has brought a pole down"                     | 80
}

// Where a clue came from.
pub type Witness =
  | breaker(Circuit)
  | indicator(Switch)
  | caller(Section)
  | patrol(Section)
  | power_held

// A clue says that the fault is inside an area, or that it isn't.
pub data Clue { minute: Int, witness: Witness, area: List<Section>, is_inside: Bool }

pub fn Clue.allows(self, section: Section) -> Bool { @area.has(section) == @is_inside }

// Whether this gives the answer that its witness's words do. Only an indicator can say either.
pub spec fn Clue.is_as_worded(self) -> Bool {
  match @witness {
    :breaker(_) | :caller(_) => @is_inside
    :power_held => not @is_inside
    :patrol(section) => @area == [section]
    :indicator(_) => true
  }
}

// `site` is where the fault really is, which claims can read and code can't. The console goes by
// `suspects`, and has no `cause` until a crew has seen the damage.
pub type Fault {
  pub readonly site: ProofOnly<Section>,
  pub readonly cause: Cause? = none,
  pub readonly clues: List<Clue> = [],
  pub readonly suspects: List<Section> = Section.all,
  pub readonly minutes_worked: Int = 0,
  pub readonly repaired_at: Int? = none,
}
  // The suspects are exactly the sections that every clue allows.
  claim every section: Section {
    @suspects.has(section) == @clues.all(clue => clue.allows(section))
  }
  // The real site is never ruled out.
  claim @suspects.has(@site)
  // Once it's been found, nowhere else is suspected.
  claim if @cause is not none {
    every section in @suspects { section == @site }
  }
  // Later clues never widen it, and it never moves.
  claim every method { @narrows(old self) }

pub spec fn Fault.narrows(self, before: Fault) -> Bool {
  @site == before.site
    and (@is_repaired() or not before.is_repaired())
    and every section in @suspects { before.suspects.has(section) }
}

pub fn Fault.new(site: Section) -> Fault { Fault { site: proof_only(site) } }

// Narrows the suspects by a clue. Nothing here checks it, so each caller has to prove that it's
// true.
pub fn Fault.note(edit self, take clue: Clue) {
  proved require clue.allows(@site) and clue.is_as_worded()
  claim @clues == old @clues + [old clue]

  @suspects.retain(section => clue.allows(section))
  @clues.push(clue)
}

// Notes what a crew saw in a section, which is none if this fault wasn't there.
pub fn Fault.note_patrol(edit self, minute: Int, section: Section, seen: Cause?) {
  proved require (seen is not none) == (section == @site)

  @note(Clue { minute, witness: :patrol(section), area: [section], is_inside: seen is not none })
  if seen is not none { @cause = seen }
}

// Clears the suspects that have power, since a fault there would have tripped a breaker.
pub fn Fault.rule_out_live(edit self, minute: Int, live: [Section]) {
  proved require not live.has(@site)
  claim every section: Section {
    @suspects.has(section) == ((old @suspects).has(section) and not live.has(section))
  }

  // What's said to have held really has power.
  claim every clue in @clues[(old @clues).size..] {
    clue.witness == :power_held
      and not clue.is_inside
      and every section in clue.area { live.has(section) }
  }

  area = @suspects.filter(section => live.has(section))
  if not area.is_empty() {
    @note(Clue { minute, witness: :power_held, area, is_inside: false })
  }
}

// Does a minute of the repair.
pub fn Fault.work(edit self, minute: Int) {
  @minutes_worked += 1
  if @minutes_left() == 0 { @repaired_at = minute }
}

// How much of the repair is left, which nobody knows until the fault is found.
pub fn Fault.minutes_left(self) -> Int? { (try @cause).repair_minutes - @minutes_worked }

pub fn Fault.is_repaired(self) -> Bool { @repaired_at is not none }

pub fn Fault.known_since(self) -> Int? { @clues.first()?.minute }

// The one section that's left, once the clues have ruled out the rest.
pub fn Fault.location(self) -> Section? {
  claim result is none or result == @site

  if @suspects.size == 1 { @suspects[0] } else { none }
}

// Whether a crew has set eyes on it.
pub fn Fault.is_found(self) -> Bool { @cause is not none }

pub fn Fault.found_at(self) -> Int? {
  @clues.first_where(clue => clue.witness is :patrol(_) and clue.is_inside)?.minute
}
