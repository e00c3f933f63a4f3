import test_tabs { css, open_tab, wait }
import ../steps {
  answer, choose, confirm, count_in, drawn_as, latest, markers, merge, open_swept, set_down,
  split_off, tick, walk_only,
}

with test_tabs

test "a sweep clears its section, and leaves the crew at the far end" {
  tab = open_tab("/")
  count_in(tab, 2)
  expect tab.texts(css(".sweep")) == ["N1 eastbound", "S1 eastbound"]
  wait(8m)
  tab.click("S1 eastbound")
  expect drawn_as(tab, "holds") == "S1" and tab.texts(css(".holds small")) == ["swept 09:08"]
  expect markers(tab, "at P1 south") == ["Alpha 2"]
  expect tab.texts(css(".sweep")) == ["S1 westbound", "S2 eastbound", "P1 northbound"]
}

test "a sweep that's quicker than walking needs confirming" {
  tab = open_tab("/")
  count_in(tab, 2)
  tab.click("N1 eastbound")
  expect tab.is_visible("It's 480 m long, and they were at its other end under a minute ago.")
  tab.click("Don't log it")
  expect drawn_as(tab, "holds") == ""
  tab.click("N1 eastbound")
  tab.click(confirm)
  expect drawn_as(tab, "holds") == "N1"
  expect latest(tab) == "09:00 Alpha swept N1 eastbound. Implausibly quick."
}

test "a sweep that overlooked another crew clears nothing" {
  tab = open_tab("/")
  count_in(tab, 2)
  tab.click("N1")
  count_in(tab, 3)
  wait(8m)
  tab.click("N1 eastbound")
  expect tab.is_visible("Still recorded there: Alpha. Ask Bravo what they saw.")
  tab.click(walk_only)
  expect drawn_as(tab, "holds") == "" and markers(tab, "at P1 north") == ["Bravo 3"]
  expect latest(tab) == "09:08 Bravo swept N1 eastbound. N1 not cleared: still occupied."
}

test "a crew that's unsure of its route has to give a position before it can sweep" {
  tab = open_tab("/")
  count_in(tab, 2)
  tab.click(tick)
  expect tab.count(css(".sweep")) == 0
  count_in(tab, 3)
  expect tab.count(css(".sweep")) == 2
}

test "equipment stays where it was set down until a crew there picks it up" {
  tab = open_tab("/")
  count_in(tab, 2)
  tab.click("S1")
  tab.type("Equipment to set down", "  ")
  expect tab.is_disabled("Set down")
  set_down(tab, " Core drill ")
  expect markers(tab, "in S1") == ["Alpha 2", "Core drill"]
  expect latest(tab) == "09:00 Alpha set down Core drill in S1."
  expect tab.value("Equipment to set down") == ""

  tab.click("West portal")
  expect markers(tab, "in S1") == ["Core drill"] and not tab.is_visible("Pick up Core drill")
  tab.click("S1")
  tab.click("Pick up Core drill")
  expect markers(tab, "in S1") == ["Alpha 2"]
}

test "a crew splits, and can merge again only where both parties are" {
  tab = open_tab("/")
  count_in(tab, 5)
  tab.click("N1")
  tab.click("Split")
  tab.type("People", "5")
  expect tab.is_disabled("Split off") and tab.is_visible("At most 4 can go. Someone has to stay.")
  tab.type("People", "2")
  tab.click("Split off")
  expect markers(tab, "in N1") == ["Alpha 3", "Bravo 2"]
  expect latest(tab) == "09:00 Bravo split off from Alpha in N1 with 2 people."

  wait(3m)
  tab.click("N2")
  choose(tab, "Bravo")
  expect not tab.is_visible("Join Alpha")
  tab.click("N2")
  tab.click("Join Alpha")
  expect markers(tab, "in N2") == ["Alpha 5"]
  expect latest(tab) == "09:03 Bravo joined Alpha in N2 with 2 people."
  expect tab.texts(css(".caller")) == ["Alpha 5 people in N2"]
}

test "a crew that has just arrived doesn't gain time by joining one that has been waiting" {
  (joining, host) = each(("Alpha", "Bravo"), ("Bravo", "Alpha"))
  tab = open_tab("/")
  count_in(tab, 4)
  wait(15m)
  count_in(tab, 2)
  merge(tab, joining, host)
  tab.click("P3 north")
  expect tab.is_visible("Is {host} really at P3 north?")
  expect tab.has_text(css(".question"), "They started out at the west portal under a minute ago.")
  tab.click("Don't log it")
  tab.click("N1 eastbound")
  expect tab.is_visible("It's 480 m long, and they were at its other end under a minute ago.")
}

test "a crew that takes a vehicle can go farther without being questioned" {
  tab = open_tab("/")
  count_in(tab, 2)
  wait(2m)
  tab.click("P3 north")
  tab.click("Don't log it")
  tab.click("Now has a vehicle")
  tab.click("P3 north")
  expect markers(tab, "at P3 north") == ["Alpha 2"]
}

test "a party that was dropped off is believed, and its unknown route covers the drive" {
  tab = open_swept()
  tab.click("Now has a vehicle")
  wait(3m)
  split_off(tab, 2)
  wait(1m)
  choose(tab, "Bravo")
  tab.click(tick)
  tab.click("P2 north")
  expect tab.is_visible("Which way did Bravo go?")
  answer(tab, "Route unknown")
  expect drawn_as(tab, "holds") == "N5 S5 P4"
}
