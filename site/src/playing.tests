// Steps and questions that the page tests share.
import test_tabs { BrowserTab, css, open_tab, role, wait }

// Starts a shift. Unless it `waits`, its clock doesn't stop for decisions.
pub fn begin(scenario: Str, waits: Bool = false) -> BrowserTab {
  tab = open_tab("/")
  tab.click(scenario)
  if not waits { tab.click("Stop the clock for each decision") }
  tab.click("Start the shift")
  tab
}

// Lets this many of the storm's minutes pass, at the steady pace.
pub fn wait_minutes(count: Int) { wait(800ms * count) }

// First squall, paused this many minutes after 18:00 with nothing done yet.
pub fn paused_at(minute: Int) -> BrowserTab {
  tab = begin("First squall")
  wait_minutes(minute)
  tab.click("Pause")
  tab
}

// Lets this many minutes pass in a shift that's paused, and pauses it again.
pub fn step_minutes(tab: BrowserTab, count: Int) {
  tab.click("Resume")
  wait_minutes(count)
  tab.click("Pause")
}

pub fn send_crew(tab: BrowserTab, section: Str) {
  tab.press_in(role(:button, section), "enter")
  tab.click("Send a crew to {section}")
}

// Adds steps such as "Open Q4" to the draft, which is begun if there isn't one.
pub fn write(tab: BrowserTab, steps: [Str]) {
  if tab.is_visible("Write an order") { tab.click("Write an order") }
  for step in steps {
    tab.press_in(css(".switch[data-name={step[step.size - 2..].lower_ascii()}]"), "enter")
    tab.press_in("Add {step} to the draft", "enter")
  }
}

pub fn figure(tab: BrowserTab, id: Str) -> Text { tab.texts(css("#{id}")).join("") }

// The log's sentences, with the latest first.
pub fn log_lines(tab: BrowserTab) -> List<Text> { tab.texts(css(".log li > span")) }

// Presses whichever button the coach points to, until the clock shows this time, whose own advice
// is left untaken. With no time given, it plays to the end at top speed.
pub fn follow_the_coach(tab: BrowserTab, until: Str? = none) {
  while tab.count(css(".debrief")) == 0 {
    if until is some(time) and tab.texts(role(:timer)) == [time] { return }
    if tab.count(css(".coach.waiting")) > 0 {
      tab.press_in(css(".primary"), "enter")
    } else {
      if until is none and tab.is_visible("Hurry on") { tab.click("Hurry on") }
      wait_minutes(1)
    }
  }
}
