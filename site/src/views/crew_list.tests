import test_tabs { css, open_tab, wait }
import ../steps { choose, count_in, crew_rows, drawn_as, markers, open_swept }

with test_tabs

test "crews are counted in at their portals, and out again" {
  tab = open_tab("/")
  count_in(tab, 4)
  count_in(tab, 1, portal: "East portal")
  expect crew_rows(tab) == ["Alpha 4 at the west portal 09:00", "Bravo 1 at the east portal 09:00"]
  expect markers(tab, "at the east portal") == ["Bravo 1"]
  expect tab.texts(css(".caller")) == ["Bravo 1 person at the east portal"]

  choose(tab, "Alpha")
  tab.click("Count 4 out")
  expect crew_rows(tab) == ["Bravo 1 at the east portal 09:00"]
  expect tab.count(css(".caller")) == 0
}

test "a crew needs a head count and a call sign of its own" {
  tab = open_tab("/")
  count_in(tab, 4)
  tab.click("Count a crew in")
  expect tab.is_disabled("Count in")
  tab.type("People", "0")
  expect tab.is_disabled("Count in")
  tab.type("People", "2")
  expect tab.is_enabled("Count in")
  tab.type("Call sign", "  ")
  expect tab.is_disabled("Count in")
  tab.type("Call sign", " alpha")
  expect tab.is_disabled("Count in") and tab.is_visible("Another crew already has that call sign.")

  tab.press("escape")
  tab.click("Count a crew in")
  expect tab.value("Call sign") == "Bravo" and tab.value("People") == ""
}

test "a crew inside is flagged after half an hour, until it gives its position again" {
  tab = open_swept()
  tab.click("N1")
  count_in(tab, 2)
  wait(31m + 30s)
  expect crew_rows(tab) == ["Alpha 4 in N1 31 min ago", "Bravo 2 at the west portal 09:00"]
  choose(tab, "Alpha")
  tab.click("Still there")
  expect crew_rows(tab)[0] == "Alpha 4 in N1 09:31"
}

test "a tap with no crew chosen logs nothing" {
  tab = open_swept()
  tab.reload()
  tab.click("N1")
  expect tab.is_visible("First tap the crew that's calling.") and drawn_as(tab, "entered") == ""
}
