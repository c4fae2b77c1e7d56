// What reaches the console after a trip: readings from the poles, and calls from customers.
import random { Rng }
import ./fault { Cause }
import ./network { Network }
import ./paths { depends_on }
import ./storm { Strike }
import ./town { Section, Switch }

// The switches whose poles have a fault indicator.
pub const indicators: List<Switch> = [:q2, :q3, :q4, :a1, :a2, :a4, :m2, :m3, :m5, :h2, :h4, :h5]

// Every reading that comes by radio is in within this long.
pub const radio_minutes = 3

// An indicator shows whether the fault's current went past it, toward the sections in `beyond`. It
// has no `due` if its radio is down, and then only a passing crew can read it.
pub type Reading {
  pub readonly fault_index: Int,
  pub readonly pole: Switch,
  pub readonly beyond: List<Section>,
  pub readonly is_flagged: Bool,
  pub readonly due: Int?,
}

// Whether this is what its pole showed, with these switches closed and a fault at `site`.
pub spec fn Reading.was_taken_on(self, closed: Set<Switch>, site: Section) -> Bool {
  @is_flagged == depends_on(closed, site, @pole)
    and every section: Section { @beyond.has(section) == depends_on(closed, section, @pole) }
}

pub type Remark = lights_out | heard_bang | saw_damage(Cause)

pub data Call { fault_index: Int, from: Section, remark: Remark, due: Int }

// Whether the caller's words, as the log has them, are true of this strike.
pub spec fn Call.is_true_of(self, strike: Strike) -> Bool {
  match @remark {
    :lights_out => true
    :heard_bang => are_near(@from, strike.site)
    :saw_damage(cause) => @from == strike.site and cause == strike.cause
  }
}

// Whether two sections are the same, or have just a switch between them.
pub spec fn are_near(one: Section, other: Section) -> Bool {
  one == other or any switch: Switch { switch.touches(one) and switch.touches(other) }
}

// The sections that the fault has to be in, given this call. Lights that are out say nothing new.
pub fn Call.area(self) -> List<Section>? {
  claim (result is none) == (@remark == :lights_out)
  claim if result is some(area) {
    every strike: Strike {
      if @is_true_of(strike) { area.has(strike.site) }
    }
  }

  match @remark {
    :lights_out => none
    :heard_bang => earshot(@from)
    :saw_damage(_) => [@from]
  }
}

// The readings of the indicators that were live on the tripped circuit, in `faulted`.
pub fn readings(
  edit rng: Rng,
  faulted: Network,
  breaker: Switch,
  site: Section,
  fault_index: Int,
  minute: Int,
  radio_loss: F64,
) -> List<Reading> {
  claim every reading in result {
    reading.fault_index == fault_index and reading.was_taken_on(faulted.closed, site)
  }

  tripped = faulted.beyond(breaker)
  var found = List<Reading>()
  for pole in indicators {
    beyond = faulted.beyond(pole)
    if not beyond.any(section => tripped.has(section)) { continue }
    due = if rng.chance(radio_loss) { none } else { some(minute + rng.between(1, radio_minutes)) }
    found.push(Reading { fault_index, pole, beyond, is_flagged: beyond.has(site), due })
  }

  found
}

// Most callers can only say that their lights are out, but a few heard or saw something.
pub fn calls(
  edit rng: Rng,
  dark: [Section],
  strike: Strike,
  fault_index: Int,
  minute: Int,
) -> List<Call> {
  claim every call in result { call.fault_index == fault_index and call.is_true_of(strike) }

  var made = List<Call>()
  for from in rng.sample(dark, min(dark.size, 4)) {
    made.push(Call { fault_index, from, remark: :lights_out, due: minute + rng.between(1, 20) })
  }

  if rng.chance(0.7) {
    from = rng.choice(earshot(strike.site)) else strike.site
    made.push(Call { fault_index, from, remark: :heard_bang, due: minute + rng.between(2, 8) })
  }

  if rng.chance(0.5) {
    made.push(Call {
      fault_index,
      from: strike.site,
      remark: :saw_damage(strike.cause),
      due: minute + rng.between(8, 18),
    })
  }

  made
}

// A bang carries to the next section along the line.
fn earshot(section: Section) -> List<Section> {
  claim every other in result { are_near(section, other) }
  claim every other: Section {
    if are_near(section, other) and not other.is_source() { result.has(other) }
  }

  neighbors = section.switches().map(switch => switch.across(section))
  prove every other in neighbors { are_near(section, other) }
  prove every switch: Switch {
    if switch.touches(section) { neighbors.has(switch.across(section)) }
  }

  [section] + neighbors.filter(neighbor => not neighbor.is_source())
}

expect earshot(:quarry_road) == [:quarry_road, :slate_hill, :chapel_street]

test "what a caller heard or saw is true" (seed: Int, site: Section) {
  if site.is_source() { return }
  var rng = random.new(seed)
  for call in calls(edit rng, [site], Strike { minute: 1, site, cause: :limb }, 0, 1) {
    expect call.area() is none or call.area()?.has(site) == true
  }
}
