// What the page says and does when remote switches have to take turns.
import test_tabs { BrowserTab, css, role, wait }
import ./playing { begin, figure, follow_the_coach, log_lines, paused_at, step_minutes }

with test_tabs

// Selects a switch on the map, and presses the button that works it.
fn work(tab: BrowserTab, switch: Str) {
  tab.press_in(switch, "enter")
  tab.click(css("#operate"))
}

fn warning_for(tab: BrowserTab, switch: Str) -> List<Text> {
  tab.press_in(switch, "enter")
  tab.texts(css(".inspector .turn"))
}

fn current_steps(tab: BrowserTab) -> List<Text> { tab.texts(css(".order .current")) }

test "a switch is said to wait only if it's remote, can be ordered, and the turn is gone" {
  tab = paused_at(6)
  expect warning_for(tab, "Switch Q4, closed") == []
  work(tab, "Switch Q2, closed")
  expect warning_for(tab, "Switch Q4, closed") == ["Will wait its turn"]
  expect warning_for(tab, "Breaker QB, open") == ["Will wait its turn"]
  expect warning_for(tab, "Switch Q3, closed") == []
  expect warning_for(tab, "Tie T6, open") == [] and tab.is_disabled("Close T6")
  step_minutes(tab, 1)
  expect warning_for(tab, "Switch Q4, closed") == []
}

test "however long a pause lasts, only one remote switch moves in it" {
  tab = paused_at(6)
  work(tab, "Switch Q2, closed")
  work(tab, "Breaker QB, open")
  work(tab, "Switch Q4, closed")
  wait(10m)
  expect current_steps(tab) == ["Close QB waiting its turn", "Open Q4 waiting its turn"]
  expect warning_for(tab, "Switch Q4, closed") == ["Waiting its turn"]
  expect log_lines(tab)[0] == "Q2 opened."
  step_minutes(tab, 1)
  expect current_steps(tab) == ["Open Q4 waiting its turn"]
  step_minutes(tab, 1)
  expect tab.is_visible("Switch Q4 is open") and figure(tab, "tally") == "7,480"
}

test "a trip that's put right during a pause still goes on the tally" {
  tab = paused_at(6)
  work(tab, "Switch Q2, closed")
  step_minutes(tab, 1)
  work(tab, "Switch Q4, closed")
  step_minutes(tab, 1)
  work(tab, "Tie T2, open")
  work(tab, "Tie T2, closed")
  expect warning_for(tab, "Breaker AB, open") == ["Will wait its turn"]
  expect tab.has_text(css(".outlook"), "A fault there will trip all of Abbey.")
  tab.click("Close AB")
  step_minutes(tab, 2)
  expect figure(tab, "customers-out") == "1,590" and figure(tab, "tally") == "14,350"
}

test "a waiting order can be canceled by itself" {
  tab = paused_at(6)
  work(tab, "Switch Q2, closed")
  work(tab, "Breaker QB, open")
  work(tab, "Switch Q4, closed")
  tab.click("Cancel: Close QB")
  step_minutes(tab, 1)
  expect tab.is_visible("Switch Q4 is open") and current_steps(tab) == []
  step_minutes(tab, 3)
  expect tab.is_visible("Breaker QB, open")
}

test "a proposal says that it will wait, and its buttons count the wait" {
  tab = paused_at(6)
  expect tab.count(css(".turn")) == 0
  tab.click("Restore Quarry remotely")
  expect current_steps(tab) == ["Close QB next"]
  tab.click("Cancel: Restore Quarry")
  expect tab.texts(css(".choices button"))
    == ["Run steps 1–3 1,070 back in 3 min", "Run steps 1–5 1,250 back in 13 min"]
  expect tab.texts(css(".proposal .turn")) == ["One remote switch a minute: QB will wait its turn."]
  tab.click("Restore Quarry remotely")
  expect current_steps(tab) == ["Close QB waiting its turn"] and log_lines(tab)[0] == "Q2 opened."
  step_minutes(tab, 1)
  expect current_steps(tab) == ["Open Q4 next"]
  step_minutes(tab, 2)
  expect tab.texts(role(:timer)) == ["18:09"]
  expect log_lines(tab)[0] == "T4 closed. 600 customers are back on."
}

test "a waiting step that has become unsafe stops, and the log says why" {
  tab = paused_at(6)
  work(tab, "Switch Q4, closed")
  work(tab, "Tie T4, open")
  work(tab, "Tie T3, open")
  step_minutes(tab, 1)
  expect log_lines(tab)[..2] == [
    "Order stopped. “Close T3” would join two live sources, Harbor and Mill.",
    "T4 closed. 600 customers are back on.",
  ]
  expect tab.is_visible("Tie T3 is open") and current_steps(tab) == []
}

test "nothing is said to wait once the shift is over, though its last minute had a switch" {
  tab = begin("First squall", waits: true)
  follow_the_coach(tab)
  expect log_lines(tab)[0] == "Q2 closed. 340 customers are back on."
  expect warning_for(tab, "Switch Q2, closed") == []
}

test "the help gives the rule" {
  tab = paused_at(6)
  tab.press("?")
  expect tab.has_text(role(:dialog), "at most one remote switch or breaker in any minute")
}
