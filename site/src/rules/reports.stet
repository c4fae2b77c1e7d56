// What reaches the console after a trip: readings from the poles, and calls from customers.
import random { Rng }
import ./fault { Cause }
import ./network { Network }
import ./storm { Strike }
import ./town { Section, Switch }

// The switches whose poles have a fault indicator.
pub const indicators: List<Switch> = [:q2, :q3, :q4, :a1, :a2, :a4, :m2, :m3, :m5, :h2, :h4, :h5]

// Every reading that comes by radio is in within this long.
pub const radio_minutes = 3

// An indicator shows whether the fault's current went past it, toward the sections in `beyond`. It
// has no `due` if its radio is down, and then only a passing crew can read it.
pub type Reading {
  pub readonly fault_index: Int,
  pub readonly pole: Switch,
  pub readonly beyond: List<Section>,
  pub readonly is_flagged: Bool,
  pub readonly due: Int?,
}

pub type Remark = lights_out | heard_bang | saw_damage(Cause)

pub data Call { fault_index: Int, from: Section, remark: Remark, due: Int }

// The sections that the fault has to be in, given this call. Lights that are out say nothing new.
pub fn Call.area(self) -> List<Section>? {
  match @remark {
    :lights_out => none
    :heard_bang => earshot(@from)
    :saw_damage(_) => [@from]
  }
}

// The readings of the indicators that were live on the tripped circuit, in `faulted`.
pub fn readings(
  edit rng: Rng,
  faulted: Network,
  breaker: Switch,
  site: Section,
  fault_index: Int,
  minute: Int,
  radio_loss: F64,
) -> List<Reading> {
  tripped = faulted.beyond(breaker)
  var found = List<Reading>()
  for pole in indicators {
    beyond = faulted.beyond(pole)
    if not beyond.any(section => tripped.has(section)) { continue }
    due = if rng.chance(radio_loss) { none } else { some(minute + rng.between(1, radio_minutes)) }
    found.push(Reading { fault_index, pole, beyond, is_flagged: beyond.has(site), due })
  }

  found
}

// Most callers can only say that their lights are out, but a few heard or saw something.
pub fn calls(
  edit rng: Rng,
  dark: [Section],
  strike: Strike,
  fault_index: Int,
  minute: Int,
) -> List<Call> {
  var made = List<Call>()
  for from in rng.sample(dark, min(dark.size, 4)) {
    made.push(Call { fault_index, from, remark: :lights_out, due: minute + rng.between(1, 20) })
  }

  if rng.chance(0.7) {
    from = rng.choice(earshot(strike.site)) else strike.site
    made.push(Call { fault_index, from, remark: :heard_bang, due: minute + rng.between(2, 8) })
  }

  if rng.chance(0.5) {
    made.push(Call {
      fault_index,
      from: strike.site,
      remark: :saw_damage(strike.cause),
      due: minute + rng.between(8, 18),
    })
  }

  made
}

// A bang carries to the next section along the line.
fn earshot(section: Section) -> List<Section> {
  neighbors = section.switches().map(switch => switch.across(section))
  [section] + neighbors.filter(neighbor => not neighbor.is_source())
}

expect earshot(:quarry_road) == [:quarry_road, :slate_hill, :chapel_street]

test "what a caller heard or saw is true" (seed: Int, site: Section) {
  if site.is_source() { return }
  var rng = random.new(seed)
  for call in calls(edit rng, [site], Strike { minute: 1, site, cause: :limb }, 0, 1) {
    expect call.area() is none or call.area()?.has(site) == true
  }
}
