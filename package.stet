stet 56 sha384:658c0ceddce032c2ec93ad0d6c2df790ca35b82e3f3ce2910de0543e517042ed50e513aa28f6096ac7d51be6bb79e9c1

// The sites that the page may load from or send to. It checks each address against this as it runs (stet doc NEEDS, Pages).
limits site
  may connect to self

  // The console goes only by its clues. These could tell it more, or let it try a copy of the shift
  // to see what would happen, so they're kept from the planner, the advice and the views.
  only site/src/rules/shift may use site/src/rules/damage.stet
  only site/src/desk may use site/src/rules/storm.Scenario.storm
  only site/src/desk may use site/src/rules/shift.Shift.storm_faced
  only site/src/desk may use site/src/rules/benchmark.stet
  only site/src/desk, site/src/rules/benchmark may use site/src/rules/shift.Shift.advance
  only site/src/desk, site/src/rules/benchmark may use site/src/rules/shift.Shift.give_order
  only site/src/desk may use site/src/rules/shift.Shift.back_out

  // Whether a shift is over depends on whether there are strikes still to come.
  only site/src/desk, site/src/rules/benchmark may use site/src/rules/shift.Shift.is_over
  only site/src/rules/benchmark, site/src/panels/debrief may use site/src/rules/shift.Shift.is_restored
  only site/src/panels/fault_report may use site/src/rules/shift.Shift.reveal_strikes

ui site/
