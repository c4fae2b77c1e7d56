// The Back out button.
import test_tabs { BrowserTab, css, role }
import ./playing { figure, log_lines, paused_at, step_minutes, write }

with test_tabs

fn run_written(tab: BrowserTab, steps: [Str]) {
  write(tab, steps)
  tab.click(css("#run-draft"))
}

// Each listed order's title and buttons.
fn headers(tab: BrowserTab) -> List<Text> { tab.texts(css(".order header > *")) }

fn steps(tab: BrowserTab) -> List<Text> { tab.texts(css(".order li b")) }

test "a proposal is backed out of by pointer, by keyboard or on a phone" {
  set_time_limit(2m)
  tab = paused_at(6)
  tab.click("Restore Quarry remotely")
  step_minutes(tab, 1)
  expect headers(tab) == ["Restore Quarry", "Back out", "Cancel"]
  button = "Back out: Restore Quarry"
  match each("click", "double click", "keys", "tap") {
    "click" => tab.click(button)
    "double click" => tab.double_click(button)
    "keys" => {
      tab.press_in(button, "enter")
      expect tab.is_focused(css(".switching"))
    }
    else => {
      tab.resize(390, 800)
      expect not tab.overflows_horizontally(css("html"))
      tab.tap(button)
    }
  }

  expect headers(tab) == ["Backing out", "Cancel"] and steps(tab) == ["Open QB", "Close Q2"]
  expect tab.texts(css(".order .current")) == ["Open QB waiting its turn"]
  step_minutes(tab, 1)
  expect tab.is_visible("Breaker QB, open") and tab.count(css(".proposal")) == 0
  step_minutes(tab, 1)
  expect figure(tab, "tally") == "9,070"
  expect log_lines(tab)[..2]
    == ["470 customers whom backing out cut off are still dark.", "Q2 closed."]
  expect tab.texts(css(".choices button span")) == ["1,070 back in 4 min", "1,250 back in 14 min"]
}

test "a written order has Back out only once a switch has moved" {
  tab = paused_at(6)
  run_written(tab, ["Open Q5", "Open Q3"])
  step_minutes(tab, 5)
  expect headers(tab) == ["Your written order", "Cancel"]
  step_minutes(tab, 1)
  tab.click("Back out: Open Q5 and Open Q3")
  expect tab.texts(css(".order li")) == ["Close Q5 Crew 1 is working Q5"]
  step_minutes(tab, 3)
  expect log_lines(tab)[0] == "Q5 closed." and headers(tab) == []
}

test "backing out can be canceled, but not backed out of" {
  tab = paused_at(6)
  tab.click("Restore Quarry with a crew")
  step_minutes(tab, 3)
  tab.click("Back out: Restore Quarry")
  expect steps(tab) == ["Open T4", "Close Q4", "Open QB", "Close Q2"]
  step_minutes(tab, 1)
  expect headers(tab) == ["Backing out", "Cancel"]
  tab.click("Cancel: Open T4, Close Q4, Open QB and Close Q2")
  expect figure(tab, "customers-out") == "1,120"
  expect log_lines(tab)[0] == "600 customers whom backing out cut off are still dark."
}

test "a hand-back says whom it drops and what it saves, and is backed out of too" {
  set_time_limit(2m)
  tab = paused_at(6)

  // Mill and Harbor lend so much that neither can feed Market Square.
  write(tab, ["Open Q2", "Close QB", "Open Q3", "Close T2", "Open Q5", "Open Q4", "Close T4"])
  run_written(tab, ["Open Q1", "Close T1", "Open H3", "Close T7", "Open A4", "Close T6"])
  while headers(tab) != [] { step_minutes(tab, 1) }
  expect tab.texts(role(:timer)) == ["19:04"]
  expect tab.texts(css(".proposal h3")) == ["Hand back borrowed lines"]
  expect tab.texts(css(".proposal li")) == [
    "Open T6 drops 630 for now",
    "Close A4 brings back 630",
    "Close T3 borrows from Harbor for 290",
  ]
  expect tab.texts(css(".choices button span, .saving b")) == ["290 back in 3 min", "Saves 15,900"]
  step_minutes(tab, 1)
  tab.click("Hand back borrowed lines remotely")
  expect headers(tab) == ["Hand back borrowed lines", "Back out", "Cancel"]
  expect figure(tab, "customers-out") == "1,260"
  tab.click("Back out: Hand back borrowed lines")
  step_minutes(tab, 1)
  expect log_lines(tab)[0] == "T6 closed. 630 customers are back on."
}

test "a back-out that would black out those who had power says so, and moves nothing" {
  tab = paused_at(1)
  run_written(tab, ["Open Q4", "Close T4", "Open Q3"])
  step_minutes(tab, 5)
  tab.click("Back out: Open Q4, Close T4 and Open Q3")
  expect tab.has_text(css(".toast"), "“Open T4” would black out School Lane and Market Square,")
  expect headers(tab) == [] and figure(tab, "customers-out") == "990"
}

test "backing out leaves the draft alone" {
  tab = paused_at(6)
  run_written(tab, ["Open H4", "Close T6"])
  write(tab, ["Open Q4"])
  tab.click("Back out: Open H4 and Close T6")
  step_minutes(tab, 1)
  expect log_lines(tab)[0] == "H4 closed. 820 customers are back on."
  expect figure(tab, "tally") == "7,180" and tab.texts(css(".says b")) == ["Open Q4"]
}

test "the help explains backing out" {
  tab = paused_at(6)
  tab.press("?")
  expect tab.is_visible("Back out of an order")
}

test "a back-out's closing can meet a hidden fault, and trip those whom the order never touched" {
  tab = paused_at(1)
  run_written(tab, ["Open Q2", "Open Q3"])
  step_minutes(tab, 3)
  tab.click("Back out: Open Q2 and Open Q3")
  expect log_lines(tab)[..3].reversed() == [
    "1,120 customers whom your written order cut off are still dark.",
    "Q2 closed onto a new fault, which was hidden while its line was dead.",
    "Quarry breaker tripped on Fault 1. 470 customers are off.",
  ]
  expect headers(tab) == [] and figure(tab, "customers-out") == "1,590"
}
