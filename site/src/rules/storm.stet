// The storms that a trainee can face. A seed fixes everything that's left to chance, so the same
// storm can be played again, or by someone else to compare.
import random
import ./fault { Cause }
import ./town { Section, districts }

// Substations never fail, and a shift starts with the lights on.
pub data Strike { minute: Int, site: Section, cause: Cause }
  where minute >= 1 and not site.is_source()

// `radio_loss` is the chance that an indicator's reading doesn't get through. The page can hold a
// storm, but can't look inside it.
pub type Storm {
  internal seed: Int,
  internal strikes: List<Strike>,
  internal crews: Int,
  internal radio_loss: F64,
} where has_separate_sites(strikes)

// A patrol reports one fault, so no section may be struck twice.
fn has_separate_sites(strikes: [Strike]) -> Bool {
  strikes.all(one => strikes.count(other => other.site == one.site) == 1)
}

pub table Scenario | label: Str        | summary: Str {
  squall           | "First squall"    | "One fault and two crews. Start here."
  gale             | "Gale warning"    | "Three faults, two crews and a patchy radio."
  great_storm      | "The great storm" | "Seven faults, some hidden. Three crews."
  unforecast       | "Unforecast"      | "Five faults at random, and three crews."
}

// Only the unforecast storm depends on `seed`.
pub fn Scenario.storm(self, seed: Int) -> Storm {
  match self {
    :squall => Storm {
      seed: 1,
      strikes: [strike(3, :chapel_street, :wire)],
      crews: 2,
      radio_loss: 0.0,
    }
    :gale => Storm { seed: 2, strikes: gale_strikes, crews: 2, radio_loss: 0.25 }
    :great_storm => Storm { seed: 3, strikes: great_strikes, crews: 3, radio_loss: 0.35 }
    :unforecast => Storm { seed, strikes: random_strikes(seed, 5), crews: 3, radio_loss: 0.3 }
  }
}

const gale_strikes: List<Strike> = [
  strike(3, :fish_market, :wire),
  strike(28, :mill_lane, :pole),
  strike(70, :castle_green, :limb),
]

const great_strikes: List<Strike> = [
  strike(3, :priory_fields, :pole),
  strike(14, :station_road, :wire),
  strike(16, :bridge_street, :limb),
  strike(40, :dock_road, :insulator),
  strike(75, :quarry_road, :wire),
  strike(77, :market_square, :limb),
  strike(130, :rope_walk, :insulator),
]

fn strike(minute: Int, site: Section, cause: Cause) -> Strike { Strike { minute, site, cause } }

fn random_strikes(seed: Int, count: Size) -> List<Strike> {
  var rng = random.new(seed), minute = 3, strikes = List<Strike>()
  for site in rng.sample(districts, count) {
    strikes.push(strike(minute, site, Cause.all[rng.below(Cause.all.size)]))
    minute += rng.between(5, 45)
  }

  strikes
}

test "an unforecast storm hits five different sections, and its seed decides which" (seed: Int) {
  storm = Scenario.unforecast.storm(seed)
  expect Set.of(storm.strikes.map(it => it.site)).size == 5
  expect storm == Scenario.unforecast.storm(seed)
}

expect Scenario.unforecast.storm(1).strikes != Scenario.unforecast.storm(2).strikes
