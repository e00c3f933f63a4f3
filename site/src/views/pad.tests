import test_tabs { css, open_tab, wait }
import ../steps { choose, count_in, counts, drawn_as, latest, markers, set_down }

with test_tabs

test "a sweep clears its section, and leaves the crew at the far end" {
  tab = open_tab("/")
  count_in(tab, 2)
  expect tab.texts(css(".sweep")) == ["N1 eastbound", "S1 eastbound"]
  wait(8m)
  tab.click("S1 eastbound")
  expect drawn_as(tab, "holds") == "S1" and tab.texts(css(".holds small")) == ["swept 09:08"]
  expect markers(tab, "at P1 south") == ["Alpha 2"]
  expect tab.texts(css(".sweep")) == ["S1 westbound", "S2 eastbound", "P1 northbound"]
}

test "equipment stays where it was set down until a crew there picks it up" {
  tab = open_tab("/")
  count_in(tab, 2)
  tab.click("S1")
  tab.type("Equipment to set down", "  ")
  expect tab.is_disabled("Set down")
  set_down(tab, " Core drill ")
  expect markers(tab, "in S1") == ["Alpha 2", "Core drill"]
  expect latest(tab) == "09:00 Alpha set down Core drill in S1."
  expect tab.value("Equipment to set down") == ""

  tab.click("West portal")
  expect markers(tab, "in S1") == ["Core drill"] and not tab.is_visible("Pick up Core drill")
  tab.click("S1")
  tab.click("Pick up Core drill")
  expect markers(tab, "in S1") == ["Alpha 2"]
}

test "a crew splits, and can merge again only where both parties are" {
  tab = open_tab("/")
  count_in(tab, 5)
  tab.click("N1")
  tab.click("Split")
  tab.type("People", "5")
  expect tab.is_disabled("Split off") and tab.is_visible("At most 4 can go. Someone has to stay.")
  tab.type("People", "2")
  tab.click("Split off")
  expect markers(tab, "in N1") == ["Alpha 3", "Bravo 2"]
  expect latest(tab) == "09:00 Bravo split off from Alpha in N1 with 2 people."

  wait(3m)
  tab.click("N2")
  choose(tab, "Bravo")
  expect not tab.is_visible("Join Alpha")
  tab.click("N2")
  tab.click("Join Alpha")
  expect markers(tab, "in N2") == ["Alpha 5"]
  expect latest(tab) == "09:03 Bravo joined Alpha in N2 with 2 people."
  expect tab.texts(css(".caller")) == ["Alpha 5 people in N2"]
}

test "a merger of more than 99 people is refused, and changes nothing" {
  tab = open_tab("/")
  for people in [60, 40] { count_in(tab, people) }
  tab.click("Join Alpha")
  expect tab.is_visible("Not logged. A crew can have at most 99 people.")
  expect markers(tab, "at the west portal") == ["Alpha 60", "Bravo 40"]
  expect tab.texts(css(".caller")) == ["Bravo 40 people at the west portal"]

  count_in(tab, 39)
  tab.click("Join Alpha")
  expect markers(tab, "at the west portal") == ["Alpha 99", "Bravo 40"] and counts(tab)[0] == "139"
}
