// Sweeps that a crew had too little time to walk.
import test_tabs { open_tab, wait }
import ../steps {
  confirm, count_in, drawn_as, heading, is_flagged_as_quick, latest, merge, open_in_n1, open_swept,
  question, split_off,
}

with test_tabs

test "a sweep that's quicker than walking needs confirming" {
  tab = open_tab("/")
  count_in(tab, 2)
  tab.click("N1 eastbound")
  expect tab.is_visible("It's 480 m long, and they were at its other end under a minute ago.")
  tab.click("Don't log it")
  expect drawn_as(tab, "holds") == ""
  tab.click("N1 eastbound")
  tab.click(confirm)
  expect drawn_as(tab, "holds") == "N1"
  expect latest(tab) == "09:00 Alpha swept N1 eastbound. Implausibly quick."
}

test "a sweep from inside a section is questioned until there's been time to walk all of it" {
  (early, asked) = each((1m, "Did Alpha really walk all of N1?"), (0m, ""))
  (sweep, needed) = each(("N1 eastbound", 3m), ("N1 westbound", 7m))
  tab = open_in_n1()
  wait(needed - early)
  tab.click(sweep)
  expect heading(tab) == asked
  if asked != "" { tab.click(confirm) }
  expect drawn_as(tab, "entered") == "" and is_flagged_as_quick(tab) == (asked != "")
}

test "a sweep back to where the crew came in is timed there and back" {
  set_time_limit(120s)
  there_and_back = "Did Alpha really walk all of N1? It's 480 m long, and they were at the west portal 6 min ago. They came in by the end where they finished, so they had to go there and back: 960 m."
  one_length =
    "Did Alpha really walk all of N1? It's 480 m long, and they were at the west portal 2 min ago."
  (has_vehicle, time, sweep, asked) = each(
    (false, 5m, "N1 westbound", there_and_back),
    (false, 6m, "N1 westbound", ""),
    (false, 2m, "N1 eastbound", ""),
    (true, 1m, "N1 westbound", one_length),
    (true, 2m, "N1 westbound", ""),
  )
  tab = open_swept()
  if has_vehicle { tab.click("Now has a vehicle") }
  wait(1m)
  tab.click("N1")
  wait(time)
  tab.click(sweep)
  expect question(tab) == asked
  if asked != "" { tab.click(confirm) }
  expect drawn_as(tab, "entered") == "" and is_flagged_as_quick(tab) == (asked != "")
}

test "a sweep can't finish a journey that's too quick" {
  (time, asked) = each((4m, "Did Alpha really walk all of N2?"), (5m, ""))
  tab = open_in_n1()
  wait(3m)
  tab.click("N2")
  wait(time)
  tab.click("N2 eastbound")
  expect heading(tab) == asked
}

test "a crew can't hide a quick sweep by splitting and merging in the section" {
  (time, asked) = each((0m, "Did Alpha really walk all of N1?"), (3m, ""))
  tab = open_in_n1()
  split_off(tab, 2)
  merge(tab, "Bravo", "Alpha")
  wait(time)
  tab.click("N1 eastbound")
  expect heading(tab) == asked
  expect drawn_as(tab, "entered") == if asked == "" { "" } else { "N1" }
}
