import test_tabs { css }
import ../playing { begin, log_lines, wait_minutes }
import ../rules/streets { Corner }

with test_tabs

test "a truck is drawn beside the corner that it has reached, with the rest of its route" {
  tab = begin("First squall")
  wait_minutes(6)
  expect tab.count(css(".route")) == 0
  tab.click("Send a crew to Chapel Street")
  wait_minutes(3)

  // From the depot it goes a block west, and then north.
  corners = [Corner { x: 5, y: 3 }, Corner { x: 5, y: 2 }, Corner { x: 5, y: 1 }].map(point)
  expect tab.attribute(css(".route"), "d") == line_through(corners)
  expect tab.texts(css(".truck.busy")) == ["1"]
  style = tab.attribute(css(".truck.busy"), "style") else ""
  expect style.contains(
    "translate: {(corners[0].x - 32.0).round_to(1)}px {(corners[0].y + 25.0).round_to(1)}px"
  )
}

test "calls show on the map for a while, and one that's a clue stands out" {
  tab = begin("First squall")
  wait_minutes(8)
  expect log_lines(tab).count(line => line.starts_with("Caller in")) == 4
  expect log_lines(tab)[0]
    == "Caller in Quarry Road: “There was a bang and a flash, not far from here.”"
  expect tab.texts(css(".call")) == ["?", "?", "?", "!"]
  expect tab.attribute(css(".call.clue"), "data-name") == "quarry_road"
  wait_minutes(30)
  expect tab.count(css(".call")) == 0
}
