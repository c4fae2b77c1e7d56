// The state of the console, and everything that the trainee can do to it.
import ./rules/shift { Shift }
import ./rules/storm { Scenario }
import ./rules/town { Section, Switch }

pub type Selection = section(Section) | switch(Switch)

pub var shift = Shift(Scenario.squall.storm(0))
pub var selection: Selection? = none

pub live suspects = @shift.suspects()

pub fn select(target: Selection) { @selection = target }
