// "Log the walk, without clearance" logs a position if another crew went in behind the sweeper, and
// an unconfirmed sweep if the section is occupied.
import test_tabs { wait }
import ../steps {
  blockers, call_after, confirm, holds, latest, open_swept_with_bravo, question, set_down,
  strike_last_call, walk_only,
}

with test_tabs

test "a walk with a crew behind it is a position, which no strike turns into a sweep" {
  (reply, listed, entry) = each(
    (
      walk_only,
      "Sweep N1 again Entered by Alpha at 09:07 north",
      "09:07 Alpha at P1 north, by N1. Cancels N1. North tube no longer clear.",
    ),
    (confirm, "", "09:07 Alpha swept N1 eastbound. North tube no longer clear."),
  )
  tab = open_swept_with_bravo()
  call_after(tab, 5m, "Bravo", "N1")
  call_after(tab, 1m, "Bravo", "West portal")
  call_after(tab, 1m, "Alpha", "N1 eastbound")
  tab.click(reply)
  for _ in 0..2 { strike_last_call(tab, "Bravo") }
  expect blockers(tab)[1..].join("") == listed and latest(tab) == entry
  expect holds(tab, "N1") == (reply == confirm)
}

test "a walk past an occupant is a sweep, which counts against no other sweeper" {
  tab = open_swept_with_bravo()
  call_after(tab, 1m, "Alpha", "N1")
  call_after(tab, 4m, "Bravo", "N1 eastbound")
  tab.click(walk_only)
  call_after(tab, 2m, "Alpha", "N1 eastbound")
  expect question(tab) == "" and holds(tab, "N1")
}

test "a walk past equipment holds once every entry that spoils it is struck out" {
  tab = open_swept_with_bravo()
  call_after(tab, 1m, "Bravo", "N1")
  set_down(tab, "Ladder")
  call_after(tab, 1m, "Bravo", "West portal")
  call_after(tab, 1m, "Alpha", "Still there")
  wait(5m)
  tab.click("N1 eastbound")
  expect question(tab).contains("Still recorded there: Ladder.")
  tab.click(walk_only)
  for struck in 1..=3 {
    strike_last_call(tab, "Bravo")
    expect holds(tab, "N1") == (struck == 3)
  }
}
