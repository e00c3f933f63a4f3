import test_tabs { css, open_tab, wait }
import ../steps { count_in, drawn_as, markers }

with test_tabs

test "a sweep clears its section, and leaves the crew at the far end" {
  tab = open_tab("/")
  count_in(tab, 2)
  expect tab.texts(css(".sweep")) == ["N1 eastbound", "S1 eastbound"]
  wait(8m)
  tab.click("S1 eastbound")
  expect drawn_as(tab, "holds") == "S1" and tab.texts(css(".holds small")) == ["swept 09:08"]
  expect markers(tab, "at P1 south") == ["Alpha 2"]
  expect tab.texts(css(".sweep")) == ["S1 westbound", "S2 eastbound", "P1 northbound"]
}

test "a sweep that's quicker than walking needs confirming" {
  tab = open_tab("/")
  count_in(tab, 2)
  tab.click("N1 eastbound")
  expect tab.is_visible("It's 480 m long, and they were at its other end under a minute ago.")
  tab.click("Don't log it")
  expect drawn_as(tab, "holds") == ""
  tab.click("N1 eastbound")
  tab.click("They confirm it: log the sweep")
  expect drawn_as(tab, "holds") == "N1"
}

test "a sweep that overlooked another crew clears nothing" {
  tab = open_tab("/")
  count_in(tab, 2)
  tab.click("N1")
  count_in(tab, 3)
  wait(8m)
  tab.click("N1 eastbound")
  expect tab.is_visible("Still recorded there: Alpha. Ask Bravo what they saw.")
  tab.click("Log the walk, without clearance")
  expect drawn_as(tab, "holds") == "" and markers(tab, "at P1 north") == ["Bravo 3"]
}

test "a crew that's unsure of its route has to give a position before it can sweep" {
  tab = open_tab("/")
  count_in(tab, 2)
  tab.click("Unsure of their route")
  expect tab.count(css(".sweep")) == 0
  count_in(tab, 3)
  expect tab.count(css(".sweep")) == 2
}
