import test_tabs { css, open_tab, role, wait }
import ./playing { begin, figure, log_lines, wait_minutes }

with test_tabs

test "before the storm, every house is lit and only the ties are open" {
  tab = open_tab("/")
  expect tab.count(css(".houses.lit")) == 24
  expect tab.texts(css(".switch.open")) == ["T1", "T2", "T3", "T4", "T5", "T6", "T7"]
  expect tab.texts(css(".fed-by-mill .name")) == [
    "Mill", "Mill Lane", "Weavers' Row", "Tannery Yard", "Station Road", "Bridge Street",
    "Ferry Road",
  ]
}

test "a trip darkens its circuit, and the tally counts each dark minute" {
  tab = begin("First squall")
  wait_minutes(2)
  expect figure(tab, "customers-out") == "0"
  wait_minutes(3)
  expect tab.texts(role(:timer)) == ["18:05"]
  expect figure(tab, "customers-out") == "1,590" and figure(tab, "tally") == "3,180"
  expect tab.count(css(".houses.lit")) == 18 and tab.texts(css(".switch.tripped")) == ["QB"]
  expect log_lines(tab).reversed()[1..4] == [
    "Quarry breaker tripped on Fault 1. 1,590 customers are off.",
    "Indicator at Q2 is flashing: the fault is beyond it.",
    "Indicator at Q3 saw no fault current.",
  ]
}

test "the clock stops while it's paused or the tab is hidden" {
  tab = begin("First squall")
  wait_minutes(1)
  tab.click("Pause")
  wait(1m)
  tab.click("Resume")
  tab.hide()
  wait(1m)
  tab.show()
  wait_minutes(1)
  expect tab.texts(role(:timer)) == ["18:02"]
}

test "a new fault slows a racing clock" {
  tab = begin("First squall")
  tab.click("16×")
  wait(500ms)
  expect tab.texts(role(:timer)) == ["18:03"] and tab.attribute("1×", "aria-pressed") == "true"
}

test "the keys pause the clock and change its pace" {
  tab = begin("First squall")
  tab.press("p")
  wait(1m)
  tab.press("2")
  wait(400ms)
  expect tab.texts(role(:timer)) == ["18:02"]
}

test "the clock stops while the help is open" {
  tab = begin("First squall")
  tab.press("?")
  wait(1m)
  expect tab.is_visible("Run at 16×")
  tab.press("escape")
  wait_minutes(1)
  expect tab.texts(role(:timer)) == ["18:01"] and tab.count(role(:dialog)) == 0
}

test "leaving a shift asks first, and the next one starts afresh" {
  tab = begin("First squall", waits: true)
  wait_minutes(4)
  tab.click("Leave this shift")
  wait(1m)
  tab.click("Stay")
  expect tab.texts(role(:timer)) == ["18:04"]
  wait_minutes(2)
  tab.click("Send a crew to Chapel Street")
  tab.click("Leave this shift")
  tab.click("Leave")
  expect tab.count(css(".houses.lit")) == 24 and tab.count(css(".step-number")) == 0
  tab.click("The great storm")
  tab.click("Start the shift")
  wait_minutes(1)
  expect tab.texts(role(:timer)) == ["18:01"] and figure(tab, "tally") == "0"
  expect tab.texts(css(".crews span")) == ["Crew 1 is free", "Crew 2 is free", "Crew 3 is free"]
}

test "clicking about at random breaks nothing" {
  set_time_limit(2m)
  tab = begin("The great storm")
  wait_minutes(20)
  tab.run_random_steps(150)
}

test "the console fits a phone" {
  tab = begin("First squall", waits: true)
  tab.resize(390, 800)
  wait_minutes(6)
  tab.click("Tie T4, open")
  expect not tab.overflows_horizontally(css("html"))
}

test "a reload asks first only if it would throw away a shift" {
  tab = begin("First squall")
  wait_minutes(10)
  tab.reload()
  expect tab.browser_messages() == ["Leave site?"] and tab.is_visible("Start the shift")
  tab.reload()
  expect tab.browser_messages().size == 1
}
