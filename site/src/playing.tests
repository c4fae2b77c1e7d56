// Steps and questions that the page tests share.
import test_tabs { BrowserTab, css, open_tab, wait }

// Starts a shift. Unless it `waits`, its clock doesn't stop for decisions.
pub fn begin(scenario: Str, waits: Bool = false) -> BrowserTab {
  tab = open_tab("/")
  tab.click(scenario)
  if not waits { tab.click("Stop the clock for each decision") }
  tab.click("Start the shift")
  tab
}

// Lets this many of the storm's minutes pass, at the steady pace.
pub fn wait_minutes(count: Int) { wait(800ms * count) }

pub fn figure(tab: BrowserTab, id: Str) -> Text { tab.texts(css("#{id}")).join("") }

// The log's sentences, with the latest first.
pub fn log_lines(tab: BrowserTab) -> List<Text> { tab.texts(css(".log li > span")) }
