import test_tabs { BrowserTab, css, open_tab, wait }
import ../steps {
  add_remark, blockers, choose, close_again, confirm, count_in, drawn_as, hand_back, latest,
  miss_save, open_before_missed_save, open_swept, open_with_traffic, question, saved_log, strike,
  verdicts,
}

with test_tabs

const withdrawn = "The log changed in another tab, so nothing was handed back."

fn name_supervisor(tab: BrowserTab, name: Str) {
  tab.click("Record")
  tab.type("Supervisor", name)
  tab.click("Board")
}

test "a tube is handed back in somebody's name, and is open until that's struck out" {
  tab = open_swept()
  name_supervisor(tab, "R. Keller")
  tab.click("Hand back: North tube")
  tab.type("Authorized by", "  ")
  tab.press_in("Authorized by", "enter")
  expect tab.is_disabled("Open it to traffic")
  tab.click("Cancel")
  expect verdicts(tab) == ["Clear", "Clear"]

  // It's logged at the time when it's confirmed.
  tab.click("Hand back: North tube")
  wait(5m)
  tab.click("Open it to traffic")
  name_supervisor(tab, "M. Imhof")
  tab.reload()
  for it in [tab, open_tab("/")] {
    expect verdicts(it) == ["Open to traffic", "Clear"] and it.count(css(".signal.clear")) == 1
    expect it.texts(css(".signal small")) == ["since 09:05", "9 of 9 sweeps hold"]
    expect blockers(it).is_empty() and it.is_visible("Nothing. The north tube is open to traffic.")
    expect drawn_as(it, "in-traffic") == "N1 N2 N3 N4 N5" and it.count(css(".bore.open.north")) == 1
    expect latest(it)
      == "09:05 North tube handed back to traffic by R. Keller. The sweeps of N1, N2, N3, N4, N5 lapse."
  }

  tab.click("Record")
  expect tab.texts(css(".findings p"))
    == ["North tube: OPEN TO TRAFFIC since 09:05", "South tube: CLEAR"]
  tab.click("Board")
  tab.click("Strike out")
  expect tab.has_text(css("dialog"), "That's only right if no traffic went in")
  tab.click("Strike it out")
  expect verdicts(tab) == ["Clear", "Clear"]
}

test "the confirmation lists the crews, and is withdrawn if another tab logs anything" {
  is_still_clear = each(false, true)
  (tab, other) = (open_swept(), open_tab("/"))
  count_in(other, 1, portal: "East portal")
  wait(2m)
  tab.click("S1")
  expect tab.is_disabled("Hand back: South tube")
  wait(1m)
  tab.click("Hand back: North tube")
  expect tab.texts(css(".on-site li")) == [
    "Alpha 4 people in S1, last call 09:02",
    "Bravo 1 person at the east portal, last call 09:00",
  ]

  other.click(if is_still_clear { "Still there" } else { "P2 doors open" })
  expect tab.is_visible(withdrawn) and tab.count(css(".hand-back")) == 0
  expect verdicts(tab) == [if is_still_clear { "Clear" } else { "Not clear" }, "Not clear"]
}

test "the confirmation lists the nine sweeps that hold, and marks those that are flagged" {
  tab = open_swept()
  count_in(tab, 2)
  tab.click("N1")
  tab.click("West portal")
  wait(5m)
  choose(tab, "Alpha")
  tab.click("N1 eastbound")
  tab.click(confirm)
  wait(5m)
  tab.click("N2 eastbound")
  wait(5m)
  tab.click("N3 eastbound")
  tab.click("N4 eastbound")
  tab.click(confirm)
  wait(5m)
  tab.click("N5 eastbound")

  // A flagged sweep that was struck out isn't the one that holds.
  tab.click("N5 westbound")
  tab.click(confirm)
  strike(tab)
  tab.click("Hand back: North tube")
  expect tab.texts(css(".rested-on li")) == [
    "N1 Swept 09:05, Alpha Flagged: Bravo may have been in N1 until 09:00, after the sweep began.",
    "N2 Swept 09:10, Alpha",
    "N3 Swept 09:15, Alpha",
    "N4 Swept 09:15, Alpha Flagged: Implausibly quick.",
    "N5 Swept 09:20, Alpha",
    "P1 Swept 00:00, Sweeper",
    "P2 Swept 00:00, Sweeper",
    "P3 Swept 00:00, Sweeper",
    "P4 Swept 00:00, Sweeper",
  ]
}

test "a tab that missed a save, or is out of date, hands nothing back" {
  has_unsaved_entries = each(false, true)
  (tab, newer) = open_before_missed_save("Still there", has_unsaved_entries)

  tab.click("Hand back: North tube")
  tab.type("Authorized by", "R. Keller")
  miss_save(tab, newer)
  tab.click("Open it to traffic")
  expect tab.is_visible(withdrawn) and not verdicts(tab).has("Open to traffic")
  expect tab.is_disabled("Hand back: North tube") == has_unsaved_entries
  expect saved_log(tab) == newer
}

test "two tabs that are both asked can't hand a tube back twice, or close it twice" {
  tabs = [open_swept(), open_tab("/")]
  tabs[0].click("Hand back: South tube")
  hand_back(tabs[1], "South")
  expect tabs[0].is_visible(withdrawn)

  tabs[0].click("Close again: South tube")
  close_again(tabs[1], "South")
  tabs[0].click("It has stopped: close the tube")
  expect tabs[0].is_visible("Not logged. That tube is already closed.")
}

test "a tube that's closed again needs its five sweeps, begun after the closing" {
  has_called = each(false, true)
  tab = open_with_traffic(["North"])
  wait(15m)
  tab.click("Close again: North tube")
  tab.click("Cancel")
  expect verdicts(tab) == ["Open to traffic", "Clear"]
  close_again(tab, "North")
  expect verdicts(tab) == ["Not clear", "Clear"]
    and latest(tab) == "09:20 North tube closed to traffic."
  expect tab.texts(css(".signal small")) == ["4 of 9 sweeps hold", "9 of 9 sweeps hold"]
  expect blockers(tab) == [1, 2, 3, 4, 5].map(n => "Sweep N{n} again Traffic ran until 09:20 north")
  expect drawn_as(tab, "lapsed") == "N1 N2 N3 N4 N5"

  wait(1m)
  if has_called { tab.click("Still there") }
  wait(4m)
  tab.click("N1 eastbound")
  if has_called {
    expect question(tab) == "" and latest(tab) == "09:25 Alpha swept N1 eastbound."
  } else {
    expect question(tab)
      == "Did Alpha really walk all of N1 after 09:20? Traffic may have been in N1 until 09:20, after Alpha's sweep began. Ask whether the whole section was walked after that."
    tab.click(confirm)
    expect latest(tab)
      == "09:25 Alpha swept N1 eastbound. Traffic may have been in N1 until 09:20, after the sweep began."
  }

  expect drawn_as(tab, "lapsed") == "N2 N3 N4 N5" and drawn_as(tab, "holds").starts_with("N1 ")
}

test "the question about closing a tube outlasts another tab's remark" {
  (tab, other) = (open_with_traffic(["North"]), open_tab("/"))
  tab.click("Close again: North tube")
  add_remark(other, "Fans off")
  expect tab.is_visible("Has traffic stopped in the north tube?")
  tab.click("It has stopped: close the tube")
  expect latest(other) == "09:05 North tube closed to traffic."
}
