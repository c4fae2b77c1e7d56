import test_tabs { css, open_tab, role, wait }
import ./playing { begin, figure, log_lines, wait_minutes }

with test_tabs

test "before the storm, every house is lit and only the ties are open" {
  tab = open_tab("/")
  expect tab.count(css(".houses.lit")) == 24
  expect tab.texts(css(".switch.open")) == ["T1", "T2", "T3", "T4", "T5", "T6", "T7"]
  expect tab.texts(css(".fed-by-mill .name")) == [
    "Mill", "Mill Lane", "Weavers' Row", "Tannery Yard", "Station Road", "Bridge Street",
    "Ferry Road",
  ]
}

test "a trip darkens its circuit, and the tally counts each dark minute" {
  tab = begin("First squall")
  wait_minutes(2)
  expect figure(tab, "customers-out") == "0"
  wait_minutes(3)
  expect tab.texts(role(:timer)) == ["18:05"]
  expect figure(tab, "customers-out") == "1,590" and figure(tab, "tally") == "3,180"
  expect tab.count(css(".houses.lit")) == 18 and tab.texts(css(".switch.tripped")) == ["QB"]
  expect log_lines(tab).reversed()[1..4] == [
    "Quarry breaker tripped on Fault 1. 1,590 customers are off.",
    "Indicator at Q2 is flashing: the fault is beyond it.",
    "Indicator at Q3 saw no fault current.",
  ]
}

test "the clock stops while it's paused or the tab is hidden" {
  tab = begin("First squall")
  wait_minutes(1)
  tab.click("Pause")
  wait(1m)
  tab.click("Resume")
  tab.hide()
  wait(1m)
  tab.show()
  wait_minutes(1)
  expect tab.texts(role(:timer)) == ["18:02"]
}

test "a new fault slows a racing clock" {
  tab = begin("First squall")
  tab.click("16×")
  wait(500ms)
  expect tab.texts(role(:timer)) == ["18:03"] and tab.attribute("1×", "aria-pressed") == "true"
}
