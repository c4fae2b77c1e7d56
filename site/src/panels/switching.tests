import test_tabs { css }
import ../playing { begin, figure, log_lines, paused_at, send_crew, wait_minutes }

with test_tabs

test "a proposal says what each step is for, and the map numbers its switches" {
  tab = begin("First squall")
  expect tab.is_visible("Everyone has power.")
  wait_minutes(3)
  expect tab.is_visible("The console has no switching to propose yet.")
  wait_minutes(3)
  expect tab.texts(css(".proposal li")) == [
    "Open Q2 isolates Chapel Street",
    "Close QB brings back 470",
    "Open Q4 isolates Chapel Street",
    "Close T4 borrows from Mill for 600",
    "Open Q3 isolates Chapel Street",
    "Close T2 borrows from Abbey for 180",
  ]
  expect tab.texts(css(".choices button"))
    == ["Run steps 1–4 1,070 back in 3 min", "Run steps 1–6 1,250 back in 13 min"]
  expect tab.texts(css(".step-number[data-name=t4]")) == ["4"]
  expect tab.texts(css("[data-promised=quarry]")) == ["Quarry Road", "Slate Hill"]
  expect tab.texts(css("[data-promised=mill]")) == ["School Lane", "Market Square"]
  expect tab.texts(css("[data-promised=abbey]")) == ["North Gate"]
}

test "running a proposal lights what it promised, in the lender's color" {
  tab = begin("First squall")
  wait_minutes(6)
  tab.click("Restore Quarry with a crew")
  wait_minutes(5)
  expect figure(tab, "customers-out") == "520"
  expect tab.texts(css(".order .current")) == ["Open Q3 Crew 1 is 4 min from Q3"]
  expect tab.texts(css(".order .done b")) == ["Open Q2", "Close QB", "Open Q4", "Close T4"]
  wait_minutes(8)
  expect figure(tab, "customers-out") == "340" and tab.count(css(".order")) == 0

  // 470 were off for 4 minutes, 600 for 6, and the other 520 for 16.
  expect figure(tab, "tally") == "13,800"
  expect tab.count(css(".section.fed-by-mill[data-name=market_square]")) == 1
  expect tab.count(css(".section.fed-by-abbey[data-name=north_gate]")) == 1
  expect tab.texts(css(".amps")) == ["80/450 A", "300/450 A", "395/450 A", "300/450 A"]
}

test "canceling an order, or calling off its crew, offers the rest again" {
  tab = begin("First squall")
  wait_minutes(6)
  tab.click("Restore Quarry with a crew")
  wait_minutes(5)
  tab.click("Cancel: Restore Quarry")
  expect tab.texts(css(".crews span")) == ["Crew 1 is free", "Crew 2 is free"]
  expect tab.texts(css(".choices button")) == ["Run steps 1–2 180 back in 8 min"]
  tab.click("Restore Quarry with a crew")
  tab.click("Call off Crew 1")
  expect tab.count(css(".order")) == 0 and tab.count(css(".proposal")) == 1
}

test "of two proposals, the map shows the one that's pointed at" {
  tab = begin("Gale warning")
  wait_minutes(31)
  expect tab.texts(css(".proposal h3")) == ["Restore Mill", "Restore Harbor"]
  tab.focus("Restore Harbor remotely")
  expect tab.texts(css(".highlighted h3")) == ["Restore Harbor"]
    and tab.texts(css(".step-number[data-name=h2]")) == ["1"]
  tab.focus("Restore Mill remotely")
  expect tab.texts(css(".highlighted h3")) == ["Restore Mill"]
    and tab.count(css(".step-number[data-name=h2]")) == 0
}

test "each Run button has its saving, unless it needs a crew and none is free" {
  tab = paused_at(6)
  expect tab.texts(css(".saving"))
    == ["Saves 61,930 customer minutes over 60 min", "Saves 70,390 customer minutes over 60 min"]
  send_crew(tab, "North Gate")
  send_crew(tab, "Slate Hill")
  expect tab.has_text("Restore Quarry with a crew", "1,250 back once a crew is free")
  expect tab.texts(css(".saving b")) == ["Saves 61,930"]
}

test "an opening is said to split off a healthy section, and to isolate a suspect" {
  tab = begin("The great storm")
  wait_minutes(18)
  expect tab.texts(css(".proposal h3")) == ["Restore Abbey", "Restore Mill"]
  expect tab.texts(css(".proposal:last-of-type li")) == [
    "Open M2 splits off Tannery Yard",
    "Close MB brings back 620",
    "Open M3 isolates Station Road",
    "Close M2 brings back 390",
  ]
}
