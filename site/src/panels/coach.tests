import test_tabs { css, open_tab, role, wait }
import ../playing { begin, figure, follow_the_coach, log_lines, wait_minutes }

with test_tabs

test "the clock waits for each decision, and goes on when the last is made" {
  tab = begin("First squall", waits: true)
  wait(1m)
  expect tab.texts(role(:timer)) == ["18:06"] and tab.is_visible("The clock is waiting for you")
  expect tab.texts(css(".coach p"))
    == ["Run “Restore Quarry”. Remote switches alone can bring back 1,070 customers."]
  expect tab.name_of(css(".work .primary")) == "Restore Quarry remotely"
  tab.click("Restore Quarry remotely")
  wait(1m)
  expect tab.texts(role(:timer)) == ["18:06"]
  expect tab.texts(css(".coach p")) == ["Fault 1 is in Chapel Street. Send a crew to repair it."]
  tab.click(css(".work .primary"))
  wait(1m)
  expect tab.texts(role(:timer)) == ["18:09"]
  expect tab.name_of(css(".work .primary")) == "Restore Quarry with a crew"
}

test "advice that's passed over doesn't stop the clock again" {
  tab = begin("First squall", waits: true)
  wait_minutes(6)
  tab.click("Carry on")
  wait_minutes(30)
  expect tab.texts(role(:timer)) == ["18:36"] and tab.is_visible("Your move, against the clock")
}

test "a pause outlasts the decisions that are made during it" {
  tab = begin("First squall")
  wait_minutes(6)
  tab.click("Pause")
  tab.click("Restore Quarry with a crew")
  tab.click("Send a crew to Chapel Street")
  wait(1m)
  expect tab.texts(role(:timer)) == ["18:06"] and tab.is_visible("Paused")
}

test "with the coach off, nothing is recommended" {
  tab = open_tab("/")
  tab.click("Tell me what to do next")
  tab.click("Start the shift")
  wait_minutes(6)
  expect tab.count(css(".proposal")) == 1 and tab.count(css(".coach p, .work .primary")) == 0
}

test "an order that has become unsafe stops, and says why" {
  tab = begin("First squall")
  wait_minutes(6)
  tab.click("Restore Quarry with a crew")
  tab.press_in("North Gate", "enter")
  tab.click("Send a crew to North Gate")
  wait_minutes(7)
  expect tab.has_text(
    css(".toast"),
    "Order stopped. “Close T2” would energize North Gate, where a crew is working.",
  )
  expect tab.count(css(".order")) == 0 and figure(tab, "customers-out") == "520"
}

test "the coach says why a crew should be called off, and points to its button" {
  tab = begin("The great storm", waits: true)
  follow_the_coach(tab, until: "18:11")
  for (crew, section) in [("Crew 1", "King's Avenue"), ("Crew 2", "Castle Green")] {
    expect tab.is_visible("The clock is waiting for you")
    expect tab.texts(css(".coach p"))
      == ["Call {crew} off {section}. “Restore Abbey” can't relight it with a crew there."]
    expect tab.name_of(css(".primary")) == "Call off {crew}"
    tab.click(css(".primary"))
  }

  expect tab.name_of(css(".primary")) == "Restore Abbey remotely"
  tab.click(css(".primary"))
  wait_minutes(1)
  expect log_lines(tab).has("T6 closed. 630 customers are back on.")
}

test "on a phone, the button that calls a crew off is brought into view with its reason" {
  tab = begin("The great storm", waits: true)
  tab.resize(390, 700)
  follow_the_coach(tab, until: "18:11")
  bar = tab.bounding_box(css(".console > header"))
  for target in [".crews .primary", ".coach p"] {
    box = tab.bounding_box(css(target))
    expect box.y >= bar.y + bar.height and box.y + box.height <= 700.0
  }
}

test "the coach asks for no crew that a running order will need, though it can still be sent" {
  tab = begin("Gale warning", waits: true)
  wait_minutes(6)
  tab.click("Restore Harbor with a crew")
  expect tab.name_of(css(".primary")) == "Send a crew to Rope Walk"
  tab.click(css(".primary"))
  expect tab.is_visible("Work is under way") and tab.count(css(".primary")) == 0
  expect tab.texts(css(".crews span"))[1] == "Crew 2 is free"
  tab.click("Send a crew to The Strand")
  expect log_lines(tab)[0] == "Crew 2 sent to The Strand."
}

test "README.md's example runs as shown" {
  tab = begin("First squall", waits: true)
  for (time, advice, button) in [
    (
      "18:06",
      "Run “Restore Quarry”. Remote switches alone can bring back 1,070 customers.",
      "Run steps 1–4 1,070 back in 3 min",
    ),
    (
      "18:06",
      "Fault 1 is in Chapel Street. Send a crew to repair it.",
      "Send a crew to Chapel Street 5 min",
    ),
    (
      "18:09",
      "Run “Restore Quarry”. It needs a crew, and brings back 180 customers.",
      "Run steps 1–2 180 back in 9 min",
    ),
    (
      "19:14",
      "Run “Restore Quarry”. Remote switches alone can bring back 340 customers.",
      "Run step 1 340 back at once",
    ),
  ] {
    wait(2m)
    expect tab.texts(role(:timer)) == [time] and tab.texts(css(".coach p")) == [advice]
    expect tab.texts(css(".work .primary")) == [button]
    tab.click(css(".work .primary"))
  }

  expect tab.has_text(css(".debrief p"), "Everyone had power by 19:14.")
  expect tab.texts(css(".debrief dd")) == ["32,320", "32,320", "112,890"]
}

test "the coach waits for the readings, and asks for a patrol if they leave a doubt" {
  tab = begin("Gale warning")
  expect tab.texts(css(".coach h2")) == ["All quiet"]
  wait_minutes(3)
  expect tab.texts(css(".coach h2")) == ["Readings are coming in"]
  wait_minutes(3)
  expect log_lines(tab).has("No answer from H4. A crew that drives past can take the reading.")
  tab.click("Restore Harbor remotely")
  expect tab.texts(css(".coach p"))
    == ["Fault 1 isn't pinned down yet. Send a crew to patrol Rope Walk."]
  tab.click("Send a crew to Rope Walk")
  wait_minutes(15)
  expect log_lines(tab)[0] == "Crew 1 patrolled Rope Walk and found nothing."
  expect tab.texts(css(".fault h3")) == ["In one of 2 sections"]
  expect tab.texts(css(".evidence li")).has("Rope Walk patrolled")
}

test "a call-off is advised before the readings are in, and a crew that drives on stands down" {
  tab = begin("First squall")
  wait_minutes(3)
  tab.click("Send a crew to Quarry Road")
  wait_minutes(1)
  expect not log_lines(tab).has("All readings are in for Fault 1.")
  expect tab.texts(css(".coach p"))
    == ["Call Crew 1 off Quarry Road. “Restore Quarry” can't relight it with a crew there."]
  wait_minutes(2)
  tab.click("Restore Quarry remotely")
  wait_minutes(1)
  expect log_lines(tab)[0] == "QB closed. 470 customers are back on."
  wait_minutes(4)
  expect log_lines(tab)[0] == "Crew 1 found Quarry Road live, and stood down."
}
