// The trainee's best results, which are kept in the browser.
import json { Json }
import storage
import ./rules/storm { Scenario }

pub data Best { tally: Int, stars: Int }
Best is Json

// The keys are the scenarios' names.
data Records { bests: Map<Text, Best> = Map() }
Records is Json

live saved = storage.slot("records", Records {})

pub fn best(scenario: Scenario) -> Best? { @saved.value.bests.get(scenario.name) }

// Keeps a result if it's the best so far. Unforecast storms all differ, so theirs aren't compared.
pub fn submit(scenario: Scenario, result: Best) {
  if scenario == :unforecast or result.stars == 0 { return }
  @saved.change(it => {
    is_better = result.tally < (it.bests.get(scenario.name)?.tally else Int.max_value())
    if is_better { it.bests[scenario.name] = result }
  })
}
