// These run in Chromium, since the simulated browser will click what no pointer could reach.
import test_tabs { BrowserTab, css, open_tab, wait }
import ../playing { begin, wait_minutes, write }
import ../words
import ./geometry { Point, housing, label_point }

with test_tabs

fn selected(tab: BrowserTab) -> Text { tab.texts(css(".inspector h2")).join("") }

// Clicks a point of the map, and returns the inspector's heading.
fn picked_at(tab: BrowserTab, place: Point) -> Text {
  tab.point_at(css(".map svg:has(.section)"), place.x, place.y)
  tab.pointer_down()
  tab.pointer_up()
  heading = selected(tab)
  tab.press("escape")

  // Two quick clicks that are close together would zoom the map.
  wait(1s)
  heading
}

fn expect_every_target_picked(tab: BrowserTab) {
  expect tab.bounding_boxes(css(".section, .switch")).size == Section.all.size + Switch.all.size
  for section in Section.all {
    tab.click(css(".section[data-name={section.name}]"))
    expect selected(tab) == section.label
  }

  for switch in Switch.all {
    tab.click(css(".switch[data-name={switch.name}]"))
    expect selected(tab).starts_with("{words.switch_name(switch)} is ")
  }
}

test "a pointer can pick every section and switch, among a storm's markers" {
  set_time_limit(2m)
  tab = begin("First squall")
  wait_minutes(8)
  tab.click("Send a crew to Chapel Street")
  tab.click("Pause")
  expect [".call", ".fault-mark", ".step-number", ".route"].all(it => tab.count(css(it)) > 0)
  expect_every_target_picked(tab)
}

test "a pointer can pick every section and switch on a phone" {
  set_time_limit(2m)
  tab = open_tab("/")
  tab.resize(390, 800)
  expect_every_target_picked(tab)
}

// The great storm at 18:06, with a proposal and a draft of two steps.
fn drafting_at(width: Int, height: Int) -> BrowserTab {
  tab = begin("The great storm")
  tab.resize(width, height)
  wait_minutes(6)
  tab.click("Pause")
  write(tab, ["Open Q4", "Close T4"])
  tab
}

fn switch_size(tab: BrowserTab) -> F64 { tab.bounding_box(css(".switch[data-name=q4]")).width }

test "a large phone on its side has as big a map as a small one, and all of the desk" {
  set_time_limit(2m)
  tab = drafting_at(844, 390)
  on_small_phone = switch_size(tab)
  tab.resize(915, 412)
  expect switch_size(tab) >= on_small_phone and not tab.overflows_horizontally(css("html"))
  for switch in Switch.all {
    tab.click(css(".switch[data-name={switch.name}]"))
    expect selected(tab).starts_with("{words.switch_name(switch)} is ")
  }

  for target in ["#run-draft", ".proposal .choice:first-child button", ".log li:first-child"] {
    tab.hover(css(target))
    box = tab.bounding_box(css(target))
    expect box.y >= 0.0 and box.y + box.height <= 412.0
  }

  tab.resize(1280, 800)
  (map, desk) = (tab.bounding_box(css(".map")), tab.bounding_box(css("aside")))
  expect desk.x >= map.x + map.width and desk.y == map.y
}

test "no window squeezes the map or the desk, or scrolls away as a step is added" {
  set_time_limit(3m)
  tab = drafting_at(390, 800)
  on_upright_phone = switch_size(tab)
  tab.resize(844, 390)
  on_its_side = switch_size(tab)
  for width in [899, 900, 1239, 1240, 1920] {
    for height in [320, 430, 540, 541, 800] {
      tab.resize(width, height)
      expect switch_size(tab) >= if height <= 540 { on_its_side } else { on_upright_phone }
      expect tab.bounding_box(css(".work")).height >= 250.0
      expect not tab.overflows_horizontally(css("html"))

      tab.hover("Add Open T4 to the draft")
      top = tab.bounding_box(css(".map")).y
      tab.click("Add Open T4 to the draft")
      expect tab.bounding_box(css(".map")).y == top
      tab.press_in("Remove step 3", "enter")
    }
  }
}

test "a section is picked by its name, each block of its wires, and its houses" {
  set_time_limit(5m)
  tab = open_tab("/")
  tab.set_reduced_motion(true)
  tab.set_frame_rate(4)
  for section in Section.all {
    // A name stands on its point.
    name = Point { ..label_point(section), y: label_point(section).y - 5.0 }
    homes = housing(section)
    for place in [name] + homes.blocks + homes.houses.first_items(1) {
      expect picked_at(tab, place) == section.label
    }
  }
}
