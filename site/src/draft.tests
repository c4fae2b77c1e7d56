// Writing, checking and running an order on the page.
import test_tabs { BrowserTab, css, wait }
import ./playing {
  figure, follow_the_coach, log_lines, paused_at, send_crew, step_minutes, wait_minutes, write,
}

with test_tabs

fn steps(tab: BrowserTab) -> List<Text> { tab.texts(css(".draft .says")) }

// What the draft's Run button says, and then its saving if it has one.
fn totals(tab: BrowserTab) -> List<Text> { tab.texts(css("#run-draft span, .draft .saving b")) }

fn press_run(tab: BrowserTab) { tab.click(css("#run-draft")) }

test "a draft is checked as it's written, and then runs as it said" {
  tab = paused_at(6)
  tab.click("Write an order")
  expect tab.is_disabled(css("#run-draft")) and totals(tab) == ["once it has a step"]
  write(tab, ["Open Q4", "Close T4", "Open Q2", "Close QB"])
  expect steps(tab) == [
    "Open Q4 changes nobody's power",
    "Close T4 brings back 600, with MB at 395 of 450 A",
    "Open Q2 changes nobody's power",
    "Close QB brings back 470, with Q1 at 40 of 200 A",
  ]
  expect totals(tab) == ["1,070 back and 0 left off in 3 min", "Saves 62,190"]
  expect tab.is_visible("Switch Q4, closed")
  press_run(tab)
  expect tab.count(css(".draft")) == 0 and tab.texts(css(".order h3")) == ["Your written order"]
  step_minutes(tab, 3)
  expect log_lines(tab)[0] == "QB closed. 470 customers are back on."
  expect figure(tab, "tally") == "8,340"
}

test "a locked-out step can be added, and stops the draft from running until it's removed" {
  tab = paused_at(6)
  write(tab, ["Open Q4", "Close T4", "Close T3", "Open Q5", "Open Q5", "Close T3"])
  expect steps(tab)[2..4]
    == ["Close T3 would join two live sources, Harbor and Mill", "Open Q5 unchecked"]
  expect tab.is_disabled(css("#run-draft")) and totals(tab) == ["once step 3 is put right"]
  tab.click("Remove step 3")
  expect steps(tab)[2..] == [
    "Open Q5 cuts off 290 · needs a crew",
    "Open Q5 is already in position",
    "Close T3 brings back 290, with H5 at 125 of 200 A",
  ]
  tab.click("Remove step 4")
  expect totals(tab) == ["600 back and 0 left off in 9 min", "Saves 35,110"]
}

test "a loss is shown as a cost, and a canceled order says whom it left dark" {
  tab = paused_at(6)
  write(tab, ["Open H4"])
  expect totals(tab) == ["0 back and 820 left off at once", "Costs 49,200"]
  write(tab, ["Close T6"])
  expect totals(tab) == ["0 back and 0 left off in 1 min", "Costs 820"]
  press_run(tab)
  expect tab.texts(css(".proposal h3")) == ["Restore Quarry"]
  tab.click("Cancel: Open H4 and Close T6")
  expect log_lines(tab)[0] == "820 customers whom your written order cut off are still dark."
  expect tab.texts(css(".proposal h3")) == ["Restore Quarry", "Restore Harbor"]
}

test "the check follows the town, and the clock doesn't stop for a draft" {
  tab = paused_at(6)
  send_crew(tab, "Market Square")
  tab.click("Resume")
  write(tab, ["Open Q4", "Open Q5", "Close T3"])
  for minute in 7..=18 {
    wait_minutes(1)
    expect steps(tab)[2]
      == if 10 <= minute < 18 {
        "Close T3 would energize Market Square, where a crew is working"
      } else {
        "Close T3 brings back 290, with H5 at 125 of 200 A"
      }
  }
}

test "with no crew free, a draft has no time or saving, and can still be run" {
  tab = paused_at(6)
  send_crew(tab, "North Gate")
  send_crew(tab, "Slate Hill")
  write(tab, ["Open H5"])
  expect totals(tab) == ["0 back and 390 left off once a crew is free"]
  press_run(tab)
  expect tab.texts(css(".order .current")) == ["Open H5 waiting for a free crew"]
}

test "a draft says that its first step will wait its turn, unless that's passed over" {
  tab = paused_at(6)
  tab.click("Restore Quarry remotely")
  write(tab, ["Open Q2", "Open M5"])
  expect tab.count(css(".draft .turn")) == 0
  tab.click("Remove step 1")
  expect tab.texts(css(".draft .turn")) == ["One remote switch a minute: M5 will wait its turn."]
  expect totals(tab) == ["0 back and 200 left off in 1 min", "Costs 11,800"]
}

test "a draft is gone once it's discarded, or the shift is left or finished" {
  tab = playing.begin("First squall", waits: true)
  write(tab, ["Open H4"])
  match each("discard", "leave", "finish") {
    "discard" => tab.click("Discard the draft")
    "leave" => for button in ["Leave this shift", "Leave", "Start the shift"] { tab.click(button) }
    else => {
      follow_the_coach(tab)
      tab.click("Try it again")
    }
  }

  tab.click("Write an order")
  expect steps(tab) == []
}

test "steps are reordered by the keys, by dragging, or by tapping on a phone" {
  set_time_limit(2m)
  tab = paused_at(6)
  write(tab, ["Open Q4", "Close T4", "Close T3", "Open H5"])
  third = css(".draft li:nth-child(3)")
  match each("keys", "drag", "tap") {
    "keys" => for key in ["space", "up", "space"] { tab.press_in("Move Open H5", key) }
    "drag" => tab.drag("Move Open H5", third)
    else => {
      tab.resize(390, 800)
      tab.tap("Move Open H5")
      tab.tap(third)
      expect not tab.overflows_horizontally(css("html"))
    }
  }

  expect steps(tab)[2..] == [
    "Open H5 cuts off 390 · needs a crew",
    "Close T3 would overload the line at MB, with 455 A where it can take 450 A",
  ]
}

test "a proposal is copied, marked while a step is out of place, and passes once it's back" {
  tab = paused_at(6)
  tab.click("Copy to draft: Restore Quarry with a crew")
  expect tab.is_focused(css("#draft"))
  expect totals(tab) == ["1,250 back and 0 left off in 13 min", "Saves 70,390"]
  for key in ["space", "up", "space"] { tab.press_in("Move Close QB", key) }
  expect steps(tab)[0] == "Close QB would energize Chapel Street, which may be faulted"
  expect tab.count(css(".unchecked")) == 5 and tab.is_disabled(css("#run-draft"))
  for key in ["space", "down", "space"] { tab.press_in("Move Close QB", key) }
  expect totals(tab) == ["1,250 back and 0 left off in 13 min", "Saves 70,390"]
}

test "a copy asks before it overwrites a draft, and the clock goes on meanwhile" {
  tab = paused_at(6)
  write(tab, ["Open H4"])
  tab.click("Resume")
  tab.click("Copy to draft: Restore Quarry remotely")
  wait_minutes(1)
  tab.click("Keep it")
  expect steps(tab) == ["Open H4 cuts off 820"] and figure(tab, "tally") == "6,360"
  tab.click("Copy to draft: Restore Quarry remotely")
  tab.click("Overwrite")
  expect tab.texts(css(".says b")) == ["Open Q2", "Close QB", "Open Q4", "Close T4"]
}

test "the question goes if the shift ends while it's open" {
  set_time_limit(2m)
  tab = paused_at(6)
  write(tab, ["Open H4"])
  tab.click("16×")
  tab.click("Copy to draft: Restore Quarry remotely")
  expect tab.is_visible("Overwrite your draft?")
  wait(1m)
  expect tab.is_visible("Try it again") and not tab.is_visible("Overwrite your draft?")
}

test "O and C add the selected switch's steps, but only to a draft that's been begun" {
  tab = paused_at(6)
  tab.press_in("Switch H4, closed", "enter")
  tab.press("c")
  tab.press_in("Write an order", "enter")
  for key in ["o", "c"] { tab.press(key) }
  expect tab.texts(css(".says b")) == ["Open H4", "Close H4"]
    and tab.is_visible("Switch H4 is closed")
}

test "the help explains written orders" {
  tab = paused_at(6)
  tab.press("?")
  expect tab.is_visible("Write your own order")
    and tab.is_visible("Draft the selected switch's Open")
}

test "a step that would make a live loop is marked" {
  tab = paused_at(1)
  write(tab, ["Open MB", "Open M2", "Close T1", "Open M5"])
  write(tab, ["Open M4", "Open Q5", "Close T4", "Close M2"])
  expect steps(tab)[6..]
    == ["Close T4 brings back 550, with QB at 430 of 450 A", "Close M2 would make a live loop"]
  expect totals(tab) == ["once step 8 is put right"]
}
