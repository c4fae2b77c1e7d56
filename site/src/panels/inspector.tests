import test_tabs { BrowserTab, css, open_tab }
import ../playing { begin, figure, log_lines, paused_at, step_minutes, wait_minutes }

with test_tabs

fn outlook_for(tab: BrowserTab, target: Str) -> Text {
  tab.press_in(target, "enter")
  tab.texts(css(".outlook")).join("")
}

test "before the shift, a switch can be looked at but not worked" {
  tab = open_tab("/")
  tab.click("Switch Q2, closed")
  expect tab.texts(css(".facts")) == ["Remote · carrying 200 of 380 A"]
  expect tab.count(css("#operate")) == 0
  tab.click("Deselect")
  expect tab.is_visible("Remote switch")
}

test "a section can be moved to a neighbor by hand, but only by opening first" {
  tab = begin("First squall")
  expect outlook_for(tab, "Tie T6, open")
    == "Locked out. Closing it would join two live sources, Abbey and Harbor."
  expect tab.is_disabled("Close T6")
  expect outlook_for(tab, "Switch A4, closed") == "Opening it would cut off 630 customers."
  tab.click("Open A4")
  expect figure(tab, "customers-out") == "630"
  expect outlook_for(tab, "Castle Green") == "Dark, with no known fault."
  expect outlook_for(tab, "Tie T6, open") == "Closing it would bring back 630 customers."
  tab.click("Close T6")
  wait_minutes(1)
  expect outlook_for(tab, "Castle Green") == "Borrowing from Harbor."
  expect tab.texts(css(".facts")) == ["220 customers · 35 A"]
}

test "an overload is locked out" {
  tab = begin("First squall")
  tab.click("Switch A2, closed")
  tab.click("Open A2")
  expect outlook_for(tab, "Tie T6, open")
    == "Locked out. Closing it would overload the line at HB, with 485 A where it can take 450 A."
  expect tab.is_disabled("Close T6")
}

test "a section is locked out while a crew works on it" {
  tab = begin("First squall")
  wait_minutes(6)
  tab.click("Send a crew to Chapel Street")
  wait_minutes(5)
  expect outlook_for(tab, "Breaker QB, open")
    == "Locked out. Closing it would energize Chapel Street, where a crew is working."
  expect tab.is_disabled("Close QB")
}

test "of two sections with crews, a lockout names the one that would be energized" {
  tab = paused_at(6)
  tab.click("Switch Q4, closed")
  tab.click("Open Q4")
  tab.click("Send a crew to Chapel Street")
  tab.press_in("Market Square", "enter")
  tab.click("Send a crew to Market Square")
  step_minutes(tab, 6)
  expect tab.texts(css(".crews span")).all(crew => crew.contains("is patrolling"))
  expect outlook_for(tab, "Tie T3, open")
    == "Locked out. Closing it would energize Market Square, where a crew is working."
  expect outlook_for(tab, "Breaker QB, open")
    == "Locked out. Closing it would energize Chapel Street, where a crew is working."
}

test "closing onto a fault is warned of, and trips the neighbor" {
  tab = begin("First squall")
  wait_minutes(6)
  tab.click("Switch Q2, closed")
  tab.click("Open Q2")
  wait_minutes(1)
  tab.click("Switch Q4, closed")
  tab.click("Open Q4")
  wait_minutes(1)
  expect outlook_for(tab, "Tie T2, open")
    == "Closing it would energize Chapel Street. A fault there will trip all of Abbey."
  tab.click("Close T2")
  expect log_lines(tab)[..2]
    == ["Abbey breaker tripped on Fault 1. 1,610 customers are off.", "T2 closed onto a fault."]
  expect figure(tab, "customers-out") == "3,200"
}

test "a manual switch waits for its crew, and can't be ordered twice" {
  tab = begin("First squall")
  tab.click("Switch M4, closed")
  tab.click("Open M4")
  expect tab.is_disabled("Open M4") and tab.is_visible("It's part of an order that's under way.")
  wait_minutes(4)
  expect tab.is_visible("Switch M4 is closed")
  wait_minutes(1)
  expect tab.is_visible("Switch M4 is open")
}

test "a double click works a switch once" {
  tab = begin("First squall")
  tab.click("Switch A4, closed")
  tab.double_click("Open A4")
  expect tab.is_visible("Switch A4 is open")
}

test "a substation says what it's supplying" {
  tab = paused_at(6)
  tab.press_in("Abbey substation", "enter")
  expect tab.texts(css(".facts")) == ["Supplying 270 of 450 A"]
}
