import test_tabs { css, open_tab, role, wait }
import ../playing { begin, figure, follow_the_coach, log_lines, wait_minutes }

with test_tabs

test "taking all the advice matches the veteran" {
  tab = begin("First squall", waits: true)
  follow_the_coach(tab)
  expect tab.is_visible("The lights are back on.") and tab.count(css(".houses.lit")) == 24
  expect tab.texts(css(".debrief dd")) == ["32,320", "32,320", "112,890"]
  expect tab.name_of(css(".stars")) == "3 of 3 stars"
  expect tab.texts(css(".chart .count")) == ["0", "1,000", "2,000"]
  expect tab.texts(css(".chart .time")) == ["18:00", "18:20", "18:40", "19:00", "19:20"]

  expect tab.attribute(css("path.veteran"), "d") == tab.attribute(css("path.yours"), "d")

  // With repairs only, 1,590 are off from the 3rd minute to the 74th.
  expect tab.attribute(css("path.repairs-only"), "d") == "M44 166 H55.5 V54.7 H327.1 V166.0"

  tab.click("Fault report")
  expect tab.texts(css("tbody td"))
    == ["1", "Chapel Street", "Wire down", "18:03", "18:19", "19:14"]
  tab.click("Close")
  wait(1m)
  expect tab.texts(role(:timer)) == ["19:14"]
}

test "a slow start costs stars, and only a better tally replaces the record" {
  tab = begin("First squall", waits: true)
  follow_the_coach(tab)
  tab.click("Try it again")
  expect figure(tab, "tally") == "0" and log_lines(tab).size == 1
  wait_minutes(6)
  tab.click("Carry on")
  wait_minutes(5)
  tab.click("Restore Quarry remotely")
  tab.click("Send a crew to Chapel Street")
  follow_the_coach(tab)

  // Everything came five minutes late for 1,590 customers.
  expect tab.has_text(css(".debrief p"), "You were 7,950 customer minutes behind the veteran.")
  expect tab.texts(css(".debrief dd"))[..2] == ["40,270", "32,320"]
  expect tab.name_of(css(".stars")) == "2 of 3 stars"
  expect tab.attribute(css("path.yours"), "d") != tab.attribute(css("path.veteran"), "d")
  tab.reload()
  expect tab.texts(css(".best")) == ["Best 32,320"]
}

test "acting on the first reading beats the veteran" {
  tab = begin("First squall", waits: true)
  wait_minutes(4)
  tab.click("Restore Quarry remotely")
  follow_the_coach(tab)

  // All of the switching, for 1,250 customers, came two minutes sooner.
  expect tab.has_text(css(".debrief p"), "You beat the veteran by 2,500 customer minutes.")
}

test "a shift in which nothing is done ends at dawn, and sets no record" {
  set_time_limit(2m)
  tab = begin("First squall")
  wait_minutes(6)
  tab.click("16×")
  wait(1m)
  expect tab.is_visible("At 06:00, 1,590 customers were still in the dark.")
  expect figure(tab, "tally") == "1,140,030" and tab.name_of(css(".stars")) == "0 of 3 stars"
  tab.click("Fault report")
  expect tab.texts(css("tbody td"))
    == ["1", "Chapel Street", "Wire down", "18:03", "Never", "Never"]
  tab.click("Close")
  tab.click("Another storm")
  expect tab.count(css(".best")) == 0 and tab.count(css(".houses.lit")) == 24
}

test "the great storm can be played to its end" {
  set_time_limit(2m)
  tab = begin("The great storm", waits: true)
  follow_the_coach(tab)
  expect tab.has_text(css(".debrief p"), "You matched the veteran.")
  tab.click("Fault report")
  expect tab.count(css("tbody tr")) == 7
}

test "trying an unforecast storm again brings the same faults" {
  set_time_limit(2m)
  tab = begin("Unforecast", waits: true)
  wait_minutes(6)
  opening = log_lines(tab)
  follow_the_coach(tab)
  tab.click("Try it again")
  wait_minutes(6)
  expect log_lines(tab) == opening and opening.size > 3
}

test "the fault report has the faults that were never noticed too" {
  set_time_limit(2m)
  tab = begin("The great storm")
  while tab.count(css(".debrief")) == 0 {
    tab.press("3")
    wait(1s)
  }

  tab.click("Fault report")
  expect tab.count(css("tbody tr")) == 7
  expect tab.texts(css("tbody tr:nth-child(5) td"))
    == ["5", "Bridge Street", "Fallen branch", "Never", "Never", "Never"]
}
