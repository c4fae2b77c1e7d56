// Steps and questions that the page tests share.
import test_tabs { BrowserTab, css, open_tab, wait }

// Starts a shift. Unless it `waits`, its clock doesn't stop for decisions.
pub fn begin(scenario: Str, waits: Bool = false) -> BrowserTab {
  tab = open_tab("/")
  tab.click(scenario)
  if not waits { tab.click("Stop the clock for each decision") }
  tab.click("Start the shift")
  tab
}

// Lets this many of the storm's minutes pass, at the steady pace.
pub fn wait_minutes(count: Int) { wait(800ms * count) }

pub fn figure(tab: BrowserTab, id: Str) -> Text { tab.texts(css("#{id}")).join("") }

// The log's sentences, with the latest first.
pub fn log_lines(tab: BrowserTab) -> List<Text> { tab.texts(css(".log li > span")) }

// Plays to the end at top speed, pressing whichever button the coach points to.
pub fn follow_the_coach(tab: BrowserTab) {
  while tab.count(css(".debrief")) == 0 {
    if tab.count(css(".coach.waiting")) > 0 {
      tab.press_in(css(".work .primary"), "enter")
    } else {
      if tab.is_visible("Hurry on") { tab.click("Hurry on") }
      wait(800ms)
    }
  }
}
