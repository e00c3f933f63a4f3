// Sweeps of an occupied section, and what becomes of them once the occupant is struck out.
import test_tabs { BrowserTab, open_tab, wait }
import ../steps {
  answer, blockers, call_after, close_again, confirm, count_in, drawn_as, hand_back, holds, latest,
  markers, open_swept, question, replace_log, saved_log, strike_last_call, verdicts, walk_only,
}

with test_tabs

// At 09:00 both tubes are Clear, and Alpha, Bravo and Charlie are at the west portal.
fn open_with_three() -> BrowserTab {
  tab = open_swept()
  for _ in 0..2 { count_in(tab, 2) }
  tab
}

test "a sweep of an occupied section clears nothing" {
  tab = open_tab("/")
  count_in(tab, 2)
  tab.click("N1")
  count_in(tab, 3)
  wait(8m)
  tab.click("N1 eastbound")
  expect tab.is_visible("Still recorded there: Alpha. Ask Bravo what they saw.")
  tab.click(walk_only)
  expect drawn_as(tab, "holds") == "" and markers(tab, "at P1 north") == ["Bravo 3"]
  expect latest(tab) == "09:08 Bravo swept N1 eastbound. N1 not cleared: still occupied."
}

test "a sweep that another crew went in behind doesn't hold when a third is struck out" {
  set_time_limit(120s)
  has_bravo_gone_in = each(true, false)
  (tab, other) = (open_with_three(), open_tab("/"))
  call_after(tab, 0s, "Bravo", "Now has a vehicle")
  call_after(tab, 1m, "Alpha", "N1")
  call_after(tab, 4m, "Bravo", if has_bravo_gone_in { "N1" } else { "Still there" })
  call_after(tab, 1m, "Bravo", "West portal")
  call_after(tab, 1m, "Charlie", "N1")
  call_after(tab, 2m, "Alpha", "N1 westbound")
  tab.click(walk_only)
  strike_last_call(tab, "Charlie")

  for (it, is_reloaded) in [(tab, false), (tab, true), (other, false)] {
    if is_reloaded { it.reload() }
    expect markers(it, "at the west portal").has("Alpha 4")
    expect verdicts(it) == [if has_bravo_gone_in { "Not clear" } else { "Clear" }, "Clear"]
    expect it.is_disabled("Hand back: North tube") == has_bravo_gone_in
    if has_bravo_gone_in {
      expect blockers(it) == ["Sweep N1 again Entered by Alpha at 09:01 north"]
      expect latest(it)
        == "09:09 Alpha swept N1 westbound. Bravo may have been in N1 until 09:06, after the sweep began. N1 not cleared: doubtful, and not confirmed."
    }
  }
}

test "a sweep that's too quick then clears nothing, and ends the sweep that held before" {
  (delay, entry) = each(
    (
      1m,
      "09:01 Alpha swept N1 eastbound. Implausibly quick. Cancels N1. N1 not cleared: doubtful, and not confirmed. North tube no longer clear.",
    ),
    (5m, "09:05 Alpha swept N1 eastbound. North tube no longer clear."),
  )
  tab = open_with_three()
  call_after(tab, 0s, "Bravo", "N1")
  call_after(tab, delay, "Alpha", "N1 eastbound")
  tab.click(walk_only)
  strike_last_call(tab, "Bravo")
  expect markers(tab, "at P1 north") == ["Alpha 4"] and holds(tab, "N1") == (delay == 5m)
  expect latest(tab) == entry
  expect blockers(tab).has("Sweep N1 again Entered by Alpha at 09:01 north") == (delay == 1m)
}

test "nor does a sweep that began in traffic hold" {
  tab = open_with_three()
  hand_back(tab, "North")
  wait(20m)
  close_again(tab, "North")
  call_after(tab, 1m, "Bravo", "N1")
  call_after(tab, 1m, "Alpha", "N1 eastbound")
  tab.click(walk_only)
  strike_last_call(tab, "Bravo")
  expect markers(tab, "at P1 north") == ["Alpha 4"] and not holds(tab, "N1")
  expect latest(tab)
    == "09:22 Alpha swept N1 eastbound. Traffic may have been in N1 until 09:20, after the sweep began. N1 not cleared: doubtful, and not confirmed."
}

test "nor does a sweep of a passage that intruded on an open tube" {
  tab = open_with_three()
  hand_back(tab, "North")
  call_after(tab, 5m, "Alpha", "S1 eastbound")
  call_after(tab, 0s, "Bravo", "P1")
  answer(tab, "By S1 → P1")
  call_after(tab, 1m, "Alpha", "P1 northbound")
  tab.click("{walk_only} Intrudes on the north tube")
  strike_last_call(tab, "Bravo")
  expect blockers(tab).has("Sweep P1 again Entered by Alpha at 09:06 both")
  expect latest(tab).contains("P1 not cleared: it intruded on an open tube, and wasn't confirmed.")
}

test "a confirmed sweep stays confirmed, even if a strike puts a crew in its way for a while" {
  tab = open_with_three()
  call_after(tab, 5m, "Bravo", "N1")
  call_after(tab, 1m, "Bravo", "West portal")
  call_after(tab, 1m, "Charlie", "N1")
  call_after(tab, 1m, "Charlie", "West portal")
  call_after(tab, 4m, "Alpha", "N1 eastbound")
  expect question(tab).starts_with("Did Alpha really walk all of N1 after 09:08?")
  tab.click(confirm)
  strike_last_call(tab, "Charlie")
  expect markers(tab, "in N1") == ["Charlie 2"] and not holds(tab, "N1")
  if each(false, true) { tab.reload() }
  strike_last_call(tab, "Charlie")
  expect holds(tab, "N1")
  expect latest(tab)
    == "09:12 Alpha swept N1 eastbound. Bravo may have been in N1 until 09:06, after the sweep began."
}

// Leaves the log as an older page would have saved it, and opens that.
fn open_unmarked(tab: BrowserTab) {
  saved = saved_log(tab)
  expect saved.contains(`,"is_unconfirmed":true`)
  replace_log(tab, saved.replace(`,"is_unconfirmed":true`, ""))
  tab.reload()
}

// Alpha's sweep of N1 is too quick, and Bravo is recorded there.
fn open_after_quick_walk() -> BrowserTab {
  tab = open_with_three()
  call_after(tab, 0s, "Alpha", "N1")
  call_after(tab, 0s, "Bravo", "N1")
  call_after(tab, 1m, "Alpha", "N1 westbound")
  tab.click(walk_only)
  tab
}

test "a sweep that an older page logged without clearance is unconfirmed too" {
  tab = open_after_quick_walk()
  open_unmarked(tab)
  strike_last_call(tab, "Bravo")
  for _ in 0..2 {
    expect markers(tab, "in N1") == [] and verdicts(tab) == ["Not clear", "Clear"]
    tab.reload()
  }
}

test "an older page's night keeps a sweep that a strike had made hold, and the hand-back on it" {
  tab = open_after_quick_walk()
  strike_last_call(tab, "Bravo")
  open_unmarked(tab)
  expect latest(tab) == "09:01 Alpha swept N1 westbound. Implausibly quick. North tube clear."
  hand_back(tab, "North")
  tab.reload()
  expect verdicts(tab) == ["Open to traffic", "Clear"]
}
