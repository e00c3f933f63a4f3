// Positions that a crew had too little time to get to.
import test_tabs { css, open_tab, wait }
import ../rules/night { Night }
import ../rules/samples
import ../steps {
  answer, choose, count_in, drawn_as, heading, is_flagged_as_quick, latest, markers, merge,
  open_in_n1, open_saved, open_swept, split_off, tick,
}

with test_tabs

test "an impossible jump changes nothing unless it's confirmed" {
  tab = open_swept()
  wait(2m)
  tab.click("P3 south")
  expect tab.is_visible("Is Alpha really at P3 south?")
  expect tab.is_visible("1,500 m is too far for 2 min")
  tab.press("enter")
  expect markers(tab, "at the west portal") == ["Alpha 4"] and drawn_as(tab, "entered") == ""

  tab.click("P3 south")
  answer(tab, "Route unknown")
  expect markers(tab, "at P3 south") == ["Alpha 4"] and drawn_as(tab, "holds") == ""
  expect tab.has_text(css(".latest"), "Alpha at P3 south, route unknown. Implausibly quick.")
}

test "a crew can't cross the tunnel in a minute by calling from each section" {
  tab = open_in_n1()
  for section in ["N2", "N3", "N4", "N5"] {
    tab.click(section)
    expect heading(tab) == "Is Alpha really in {section}?"
    tab.click(css(".answer:first-child"))
    expect is_flagged_as_quick(tab)
  }

  tab.click("East portal")
  expect heading(tab) == "Is Alpha really at the east portal?"
  expect tab.is_visible("2,450 m is too far for under a minute")
}

test "nor can a crew that has been working in the first section for a while" {
  tab = open_in_n1()
  wait(25m)
  tab.click("Still there")
  tab.click("N2")
  expect heading(tab) == ""
  tab.click("N2 eastbound")
  expect heading(tab) == "Did Alpha really walk all of N2?"
  expect tab.is_visible("It's 500 m long, and they were in N1 under a minute ago.")
  tab.click("Don't log it")
  tab.click("N3")
  expect heading(tab) == "Is Alpha really in N3?"
  expect tab.has_text(css(".question"), "They started out in N1 under a minute ago.")
  expect tab.is_visible("500 m is too far for under a minute")
}

test "the next section is questioned until there's been time to cross the first, still there or not" {
  (time, asked) = each((1m, "Is Alpha really in N2?"), (2m, ""))
  calls_again = each(false, true)
  tab = open_in_n1()
  wait(1m)
  if calls_again { tab.click("Still there") }
  wait(time)
  tab.click("N2")
  expect heading(tab) == asked and not is_flagged_as_quick(tab)
}

test "a journey that's confirmed though too quick is flagged, and by an unknown route cancels all" {
  (way, holding) = each(("By N1 → N2", 12), ("Route unknown", 0))
  tab = open_in_n1()
  wait(2m)
  tab.click("N2")
  expect tab.is_visible("480 m is too far for 2 min")
  expect tab.texts(css(".cost")).last()
    == "Cancels N2, N3, N4, N5, S1, S2, S3, S4, S5, P1, P2, P3, P4"
  answer(tab, way)
  expect is_flagged_as_quick(tab) and tab.count(css(".section.holds")) == holding
}

test "the sections add up, with one minute's grace in all" {
  (time, asked) = each((4m, "Is Alpha really in N3?"), (5m, ""))
  tab = open_in_n1()
  wait(3m)
  tab.click("N2")
  wait(time)
  tab.click("N3")
  expect heading(tab) == asked
}

test "a crew can leave a section at once by the end that it came in by" {
  tab = open_in_n1()
  tab.click("West portal")
  expect latest(tab) == "09:00 Alpha at the west portal."
}

test "a crew that calls late from a section may already be at its far end" {
  tab = open_swept()
  wait(10m)
  tab.click("N1")
  tab.click("P1 north")
  expect latest(tab) == "09:10 Alpha at P1 north."
}

test "a question about a journey says where and when it started" {
  tab = open_in_n1()
  wait(3m)
  tab.click("N2")
  wait(4m)
  tab.click("N3")
  expect tab.has_text(
    css(".question"),
    "Alpha was in N2 4 min ago, and is now reported in N3. They started out at the west portal 7 min ago.",
  )
  expect tab.is_visible("980 m is too far for 7 min")
  tab.click("Don't log it")
  tab.click("N2 eastbound")
  expect tab.is_visible(
    "It's 500 m long, and they were at the west portal 7 min ago. They had 480 m to go to reach it."
  )
}

test "a saved night opens though it has a journey that was too quick, which is flagged" {
  var saved = Night()
  saved.log(:count_in("Alpha", 4, :on_foot, :west), samples.at(0))
  saved.log(:position("Alpha", :within(:n1), :stated([:west])), samples.at(0))
  saved.log(:position("Alpha", :within(:n2), :stated([:north_1])), samples.at(0))
  tab = open_saved(saved)
  expect markers(tab, "in N2") == ["Alpha 4"] and is_flagged_as_quick(tab)
}

// The page's clock is half an hour behind the log, as if it had been put back from 09:30 or later.
test "once the clock is set back, a crew is asked its way, and an unknown route cancels all" {
  var saved = Night()
  for report in samples.full_sweep() { saved.log(report, samples.at(0)) }
  saved.log(:count_in("Alpha", 4, :on_foot, :west), Clock.now() + 30m)
  tab = open_saved(saved)
  choose(tab, "Alpha")
  tab.click("N1")
  expect heading(tab) == "Which way did Alpha go?"
  expect tab.has_text(css(".question"), "The clock has been set back")
  answer(tab, "Route unknown")
  expect drawn_as(tab, "holds") == ""
}

test "a party that's formed in a section is measured from its crew's calls" {
  tab = open_in_n1()
  split_off(tab, 2)
  choose(tab, "Bravo")
  tab.click("P1 north")
  expect heading(tab) == "Is Bravo really at P1 north?"
  expect tab.is_visible("480 m is too far for under a minute")
}

test "a crew that merged in a section is measured from the calls of both" {
  (joining, host) = each(("Bravo", "Alpha"), ("Alpha", "Bravo"))
  tab = open_in_n1()
  wait(25m)
  count_in(tab, 2)
  tab.click("N1")
  merge(tab, joining, host)
  tab.click("P2 north")
  expect heading(tab) == "Is {host} really at P2 north?"
  expect tab.is_visible("980 m is too far for under a minute")
}

test "a crew that has just arrived doesn't gain time by joining one that has been waiting" {
  (joining, host) = each(("Alpha", "Bravo"), ("Bravo", "Alpha"))
  tab = open_tab("/")
  count_in(tab, 4)
  wait(15m)
  count_in(tab, 2)
  merge(tab, joining, host)
  tab.click("P3 north")
  expect tab.is_visible("Is {host} really at P3 north?")
  expect tab.has_text(css(".question"), "They started out at the west portal under a minute ago.")
  tab.click("Don't log it")
  tab.click("N1 eastbound")
  expect tab.is_visible("It's 480 m long, and they were at its other end under a minute ago.")
}

test "a crew that takes a vehicle can go farther without being questioned" {
  tab = open_tab("/")
  count_in(tab, 2)
  wait(2m)
  tab.click("P3 north")
  tab.click("Don't log it")
  tab.click("Now has a vehicle")
  tab.click("P3 north")
  expect markers(tab, "at P3 north") == ["Alpha 2"]
}

test "a party that was dropped off is believed, and its unknown route covers the drive" {
  tab = open_swept()
  tab.click("Now has a vehicle")
  wait(3m)
  split_off(tab, 2)
  wait(1m)
  choose(tab, "Bravo")
  tab.click(tick)
  tab.click("P2 north")
  expect tab.is_visible("Which way did Bravo go?")
  answer(tab, "Route unknown")
  expect drawn_as(tab, "holds") == "N5 S5 P4"
}
