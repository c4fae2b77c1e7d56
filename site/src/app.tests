import test_tabs { css, open_tab }

with test_tabs

test "before the storm, every house is lit and only the ties are open" {
  tab = open_tab("/")
  expect tab.count(css(".houses.lit")) == 24
  expect tab.texts(css(".switch.open")) == ["T1", "T2", "T3", "T4", "T5", "T6", "T7"]
  expect tab.texts(css(".section.fed-by-mill")) == [
    "Mill", "Mill Lane", "Weavers' Row", "Tannery Yard", "Station Road", "Bridge Street",
    "Ferry Road",
  ]
}
