import test_tabs { css, wait }
import ../playing { begin, log_lines, paused_at, send_crew, wait_minutes }

with test_tabs

test "the card and the map narrow a fault as its readings come in" {
  tab = begin("First squall")
  expect tab.is_visible("There are no known faults.")
  wait_minutes(3)
  expect tab.texts(css(".fault h3")) == ["In one of 6 sections"]
  wait_minutes(1)
  expect tab.texts(css(".section.suspect"))
    == ["Chapel Street", "North Gate", "School Lane", "Market Square"]
  expect tab.count(css(".fault-mark")) == 0
  wait_minutes(2)
  expect tab.texts(css(".fault h3")) == ["Narrowed to Chapel Street"]
  expect tab.texts(css(".evidence li")) == ["Q2 flashing", "Q3 clear", "Q4 clear", "QB tripped"]
  expect tab.attribute(css(".indicator.signal-flashing"), "data-name") == "q2"
  expect tab.attribute(css(".fault-mark"), "data-name") == "chapel_street"
}

test "an indicator that doesn't answer leaves a longer stretch in doubt" {
  tab = begin("Gale warning")
  wait_minutes(6)
  expect tab.texts(css(".evidence li.signal-silent")) == ["H4 silent"]
  expect tab.texts(css(".section.suspect")) == ["Fish Market", "The Strand", "Rope Walk"]
  tab.click("Send a crew to Rope Walk")
  tab.click("Send a crew to The Strand")
  expect tab.is_disabled("Send a crew to Fish Market")
}

test "a crew drives to a fault, patrols and repairs it, and can be called off" {
  tab = begin("First squall")
  wait_minutes(6)
  expect tab.texts(css(".drive")) == ["5 min"]
  tab.click("Send a crew to Chapel Street")
  wait_minutes(2)
  expect tab.texts(css(".crews span")) == ["Crew 1 is 3 min from Chapel Street", "Crew 2 is free"]
  wait_minutes(4)
  expect tab.texts(css(".attended")) == ["Crew 1 is patrolling Chapel Street, 7 min left"]
  expect tab.texts(css(".section.tagged")) == ["Chapel Street"]
  wait_minutes(12)
  expect tab.texts(css(".fault h3")) == ["Wire down in Chapel Street"]
  expect tab.texts(css(".attended")) == ["Crew 1, 50 min left"]
  expect tab.attribute(css("progress"), "value") == "5"
    and tab.attribute(css("progress"), "max") == "55"
  expect tab.texts(css(".crews span"))[0] == "Crew 1 is repairing Chapel Street, 50 min left"
  tab.click("Call off Crew 1")
  expect log_lines(tab)[0] == "Crew 1 called off Chapel Street."
  expect tab.count(css(".section.tagged")) == 0 and tab.texts(css(".drive")) == ["0 min"]
}

test "with every crew out, a fault's button is disabled and says why" {
  tab = paused_at(6)
  send_crew(tab, "North Gate")
  send_crew(tab, "Slate Hill")
  expect tab.is_disabled("Send a crew to Chapel Street")
    and tab.texts(css(".drive")) == ["none free"]
}
