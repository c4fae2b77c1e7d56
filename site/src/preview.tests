// The map's preview of the town after one of the draft's steps.
import test_tabs { BrowserTab, css }
import ./playing { figure, paused_at, send_crew, step_minutes, write }

with test_tabs

fn pick(tab: BrowserTab, number: Int) { tab.click(css(".draft li:nth-child({number}) .pick")) }

fn label(tab: BrowserTab) -> List<Text> { tab.texts(css(".preview p")) }

fn is_drawn(tab: BrowserTab, section: Str, feeder: Str) -> Bool {
  tab.count(css(".section.fed-by-{feeder}[data-name={section}]")) == 1
}

fn previewing_step_two() -> BrowserTab {
  tab = paused_at(6)
  write(tab, ["Open Q4", "Close T4", "Open Q2", "Close QB"])
  pick(tab, 2)
  tab
}

test "the map shows the town after the picked step, and all else shows the real one" {
  tab = previewing_step_two()
  expect label(tab) == ["Preview after step 2, Close T4"]
  expect is_drawn(tab, "school_lane", "mill") and is_drawn(tab, "market_square", "mill")
  expect is_drawn(tab, "quarry_road", "none") and tab.count(css(".houses.lit")) == 20
  expect tab.texts(css(".amps")) == ["0/450 A", "270/450 A", "395/450 A", "300/450 A"]
  expect tab.count(css(".step-number, [data-promised]")) == 0

  expect figure(tab, "customers-out") == "1,590"
  tab.press_in("Tie T4, closed", "enter")
  expect tab.texts(css(".inspector :is(.now, h2)")) == ["Now", "Tie T4 is open"]
}

test "there are several ways back from a preview" {
  set_time_limit(2m)
  tab = previewing_step_two()
  match each("Back to now", "Remove step 2", "Discard the draft", "escape", "again", "run") {
    "escape" => tab.press("escape")
    "again" => tab.press("enter")
    "run" => tab.click(css("#run-draft"))
    button => tab.click(button)
  }

  expect label(tab) == [] and is_drawn(tab, "school_lane", "none")
  expect tab.texts(css(".inspector :is(.now, h2)")) == ["Breaker QB is open"]
}

test "a preview follows the town, and ends for good once its step is marked" {
  tab = previewing_step_two()
  tab.press_in("Switch M5, closed", "enter")
  tab.click(css("#operate"))
  expect is_drawn(tab, "ferry_road", "none") and is_drawn(tab, "school_lane", "mill")
  send_crew(tab, "School Lane")
  step_minutes(tab, 3)
  expect label(tab) == [] and tab.count(css(".pick:disabled")) == 3
  step_minutes(tab, 8)
  expect label(tab) == [] and tab.count(css(".pick:disabled")) == 0
}

test "on a phone, picking a step brings the map into view" {
  tab = paused_at(6)
  tab.resize(390, 700)
  tab.click("Copy to draft: Restore Quarry with a crew")
  tab.tap(css(".draft li:nth-child(6) .pick"))
  (bar, map) = (tab.bounding_box(css(".console > header")), tab.bounding_box(css(".preview")))
  expect map.y >= bar.y + bar.height and map.y + map.height <= 700.0
  tab.tap("Back to now")
  expect label(tab) == []
}
