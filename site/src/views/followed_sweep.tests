// Sweeps of a section that another crew went into while it was being walked.
import test_tabs { BrowserTab, css, open_tab, wait }
import ../steps {
  answer, choose, confirm, count_in, drawn_as, latest, markers, merge, open_swept, question,
  split_off, strike, tick, walk_only,
}

with test_tabs

fn about_bravo(time: Str) -> Text {
  "Did Alpha really walk all of N1 after {time}? Bravo may have been in N1 until {time}, after Alpha's sweep began. Ask whether the whole section was walked after that."
}

// Alpha and Bravo are counted in at the west portal at 09:00, and Bravo is calling.
fn open_with_two() -> BrowserTab {
  tab = open_tab("/")
  count_in(tab, 4)
  count_in(tab, 2)
  tab
}

// Bravo drives into N1 at 09:05, and out at 09:06. Then Alpha is calling.
fn open_after_drive() -> BrowserTab {
  tab = open_with_two()
  tab.click("Now has a vehicle")
  wait(5m)
  tab.click("N1")
  wait(1m)
  tab.click("West portal")
  choose(tab, "Alpha")
  tab
}

test "a sweep is questioned if another crew went in and out behind the sweeper" {
  (reply, place, holding, entry) = each(
    (
      confirm,
      "at P1 north",
      "N1",
      "09:07 Alpha swept N1 eastbound. Bravo may have been in N1 until 09:06, after the sweep began.",
    ),
    (walk_only, "at P1 north", "", "09:07 Alpha at P1 north, by N1."),
    ("Don't log it", "at the west portal", "", "09:06 Bravo at the west portal."),
  )
  tab = open_after_drive()
  wait(1m)
  tab.click("N1 eastbound")
  expect question(tab) == about_bravo("09:06")
  expect tab.texts(css(".question button")) == [confirm, walk_only, "Don't log it"]
  tab.click(reply)
  for _ in 0..2 {
    expect markers(tab, place).has("Alpha 4") and drawn_as(tab, "holds") == holding
    expect latest(tab) == entry
    tab.reload()
  }
}

test "a sweep begins again at a call from outside its section, but not at one from inside" {
  (call, is_asked) = each(("Still there", false), ("N1", true))
  tab = open_after_drive()
  tab.click(call)
  wait(4m)
  tab.click("N1 eastbound")
  expect question(tab) == if is_asked { about_bravo("09:06") } else { "" }
  if is_asked { tab.click(walk_only) }
  expect markers(tab, "at P1 north") == ["Alpha 4"]
  expect drawn_as(tab, "holds") == if is_asked { "" } else { "N1" }
}

test "a crew that might have gone in counts too, unless its entry is struck out" {
  is_struck = each(false, true)
  tab = open_with_two()
  wait(5m)
  tab.click(tick)
  tab.click("Still there")
  answer(tab, "Route unknown")
  if is_struck { strike(tab) }

  wait(2m)
  choose(tab, "Alpha")
  tab.click("N1 eastbound")
  expect question(tab) == if is_struck { "" } else { about_bravo("09:05") }
}

test "another crew's sweep isn't asked about" {
  tab = open_with_two()
  wait(5m)
  tab.click("N1 eastbound")
  expect latest(tab) == "09:05 Bravo swept N1 eastbound."
  wait(2m)
  choose(tab, "Alpha")
  tab.click("N1 eastbound")
  expect latest(tab) == "09:07 Alpha swept N1 eastbound." and drawn_as(tab, "holds") == "N1"
}

test "a walk without clearance leaves its section not clear, though it has just been swept" {
  tab = open_with_two()
  tab.click("N1")
  wait(5m)
  tab.click("N1 eastbound")
  expect drawn_as(tab, "holds") == "N1"
  choose(tab, "Alpha")
  tab.click("N1 eastbound")
  expect question(tab) == about_bravo("09:00")
  tab.click(walk_only)
  expect drawn_as(tab, "holds") == ""
}

test "a crew that has been counted out still counts, even for a party that's given its call sign" {
  tab = open_after_drive()
  choose(tab, "Bravo")
  tab.click("Count 2 out")
  choose(tab, "Alpha")
  split_off(tab, 2)
  choose(tab, "Bravo")
  tab.click("N1 eastbound")
  expect question(tab).starts_with("Did Bravo really walk all of N1 after 09:06?")
}

test "one question gives both reasons if the sweep is also too quick" {
  tab = open_with_two()
  tab.click("N1")
  tab.click("West portal")
  choose(tab, "Alpha")
  tab.click("N1 eastbound")
  expect question(tab) == about_bravo("09:00")
    .replace("? ", "? It's 480 m long, and they were at its other end under a minute ago. ")
  tab.click(confirm)
  expect latest(tab)
    == "09:00 Alpha swept N1 eastbound. Implausibly quick. Bravo may have been in N1 until 09:00, after the sweep began."
}

test "the question for an occupied section comes first" {
  tab = open_with_two()
  tab.click("N1")
  wait(5m)
  choose(tab, "Alpha")
  tab.click("N1 eastbound")
  expect question(tab)
    == "N1 can't be cleared Still recorded there: Bravo. Ask Alpha what they saw."
  tab.click(walk_only)
  expect latest(tab) == "09:05 Alpha swept N1 eastbound. N1 not cleared: still occupied."
}

// Alpha is in N1 at 09:01, where two of its people split off as Bravo.
fn open_after_split() -> BrowserTab {
  tab = open_swept()
  wait(1m)
  tab.click("N1")
  split_off(tab, 2)
  tab
}

test "a crew that went in again behind its party is asked about, whichever joins the other" {
  (joining, host) = each(("Bravo", "Alpha"), ("Alpha", "Bravo"))
  tab = open_after_split()
  for place in ["West portal", "N1"] {
    wait(2m)
    tab.click(place)
  }

  wait(1m)
  merge(tab, joining, host)
  wait(5m)
  tab.click("N1 westbound")
  expect question(tab)
    == "Did {host} really walk all of N1 after 09:05? Alpha may have been in N1 until 09:05, after {host}'s sweep began. Ask whether the whole section was walked after that."
  tab.click(confirm)
  expect latest(tab)
    == "09:11 {host} swept N1 westbound. Alpha may have been in N1 until 09:05, after the sweep began. North tube clear."
}

test "the question gives the later of two crews that merged, whichever joined the other" {
  (joining, host) = each(("Bravo", "Alpha"), ("Alpha", "Bravo"))
  tab = open_with_two()
  for (delay, crew) in [(1m, "Alpha"), (19m, "Bravo")] {
    wait(delay)
    choose(tab, crew)
    tab.click("N1")
  }

  merge(tab, joining, host)
  wait(2m)
  tab.click("N1 eastbound")
  expect question(tab).starts_with("Did {host} really walk all of N1 after 09:20?")
}

test "a party that joins its crew again without a call raises no question" {
  tab = open_after_split()
  wait(19m)
  merge(tab, "Bravo", "Alpha")
  wait(2m)
  tab.click("N1 eastbound")
  expect latest(tab) == "09:22 Alpha swept N1 eastbound."
}
