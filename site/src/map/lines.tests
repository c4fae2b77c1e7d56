import test_tabs { css }
import ../playing { begin, wait_minutes }
import ../rules/streets { Corner }

with test_tabs

test "a borrowed section's power is drawn flowing in from the tie, and fills its lender's gauge" {
  tab = begin("First squall")
  tab.click("Switch A4, closed")
  tab.click("Open A4")
  tab.click("Tie T6, open")
  tab.click("Close T6")
  wait_minutes(1)

  // The gauge runs from -24 to 24, and Harbor now carries 400 of its 450 amps.
  expect tab.attribute(css("[data-name=harbor_substation] .load"), "x2") == "18"

  (middle, tie, spur) = (Corner { x: 11, y: 4 }, streets.pole(:t6), streets.pole(:a5))
  drawn = tab.attribute(css("[data-name=kings_avenue] .flow"), "d") else ""
  expect drawn.contains(line_through([point(tie), point(middle)]))
  expect drawn.contains(line_through([point(middle), point(spur)]))
}
