import test_tabs { BrowserTab, css, open_tab, wait }
import ../steps {
  alarms, answer, blockers, call_after, choose, close_again, count_in, counts, crew_rows, hand_back,
  latest, markers, miss_save, open_before_missed_save, open_swept, question, saved_log, set_down,
  strike, strike_last_call, verdicts,
}

with test_tabs

const button = "Strike out their last entry"
const withdrawn = "The log changed in another tab, so nothing was struck out."

// At 09:00, Alpha's four people are at the west portal, and Bravo's two at the east.
fn open_with_two_crews() -> BrowserTab {
  tab = open_swept()
  count_in(tab, 2, portal: "East portal")
  tab
}

fn ask(tab: BrowserTab, crew: Str) { call_after(tab, 0s, crew, button) }

// It's 09:04, and Bravo has called since Alpha's wrong tap.
fn open_after_wrong_tap() -> BrowserTab {
  tab = open_with_two_crews()
  call_after(tab, 2m, "Alpha", "N1")
  call_after(tab, 1m, "Bravo", "S5")
  wait(1m)
  tab
}

test "a wrong tap is struck out from behind another crew's call, in every tab and for good" {
  set_time_limit(120s)
  (tab, other) = (open_after_wrong_tap(), open_tab("/"))
  before = saved_log(tab)
  ask(tab, "Alpha")
  expect tab.has_text(css("dialog"), "“Alpha in N1.” at 09:02 will no longer count.")
  tab.click("Cancel")
  expect saved_log(tab) == before and verdicts(tab) == ["Not clear", "Not clear"]

  strike_last_call(tab, "Alpha")
  expect not tab.is_visible(withdrawn)
  for (it, is_reloaded) in [(tab, false), (tab, true), (other, false)] {
    if is_reloaded { it.reload() }
    it.click("Board")
    expect crew_rows(it) == ["Alpha 4 at the west portal 09:00", "Bravo 2 in S5 09:03"]
    expect verdicts(it) == ["Clear", "Not clear"] and counts(it) == ["8", "2", "4", "2"]
    expect blockers(it)
      == ["Bravo is inside 2 people in S5 south", "Sweep S5 again Entered by Bravo at 09:03 south"]

    it.click("Record")
    expect it.texts(css("td del")) == ["Alpha in N1."]
    expect it.texts(css("tbody tr:nth-last-child(-n + 2) td")) == [
      "27",
      "09:02",
      "Alpha in N1.",
      "Struck out at 09:04.",
      "0",
      "28",
      "09:03",
      "Bravo in S5.",
      "Cancels S5. South tube no longer clear.",
      "2",
    ]
  }
}

test "the crew is then timed from its call before, and the other button works as it did" {
  tab = open_after_wrong_tap()
  strike_last_call(tab, "Alpha")
  tab.click("P1 south")
  expect question(tab) == "" and latest(tab) == "09:04 Alpha at P1 south, by S1. Cancels S1."
  strike(tab)
  expect crew_rows(tab)[0] == "Alpha 4 at the west portal 09:00"
  tab.click("Strike out")
  expect tab.has_text(css("dialog"), "“Bravo in S5.”") and latest(tab).starts_with("09:03 Bravo")
}

test "each press takes the crew's entry before" {
  tab = open_with_two_crews()
  call_after(tab, 2m, "Alpha", "S1")
  wait(1m)
  set_down(tab, "Ladder")
  call_after(tab, 1m, "Bravo", "Still there")
  expect markers(tab, "in S1") == ["Alpha 4", "Ladder"]
  strike_last_call(tab, "Alpha")
  expect markers(tab, "in S1") == ["Alpha 4"]
  strike_last_call(tab, "Alpha")
  expect crew_rows(tab) == ["Alpha 4 at the west portal 09:00", "Bravo 2 at the east portal 09:04"]
  expect verdicts(tab) == ["Clear", "Clear"]
}

test "a sweep that's struck out leaves its section as it was" {
  tab = open_with_two_crews()
  call_after(tab, 2m, "Alpha", "N1")
  call_after(tab, 4m, "Alpha", "N1 eastbound")
  call_after(tab, 1m, "Bravo", "Still there")
  expect blockers(tab) == ["Alpha is inside 4 people at P1 north north"]
  strike_last_call(tab, "Alpha")
  expect crew_rows(tab)[0] == "Alpha 4 in N1 09:02"
  expect blockers(tab).has("Sweep N1 again Entered by Alpha at 09:02 north")
}

test "a party has nothing to strike out, and a struck count-in takes its crew off the board" {
  tab = open_with_two_crews()
  call_after(tab, 1m, "Alpha", "Split")
  tab.type("People", "1")
  tab.click("Split off")
  choose(tab, "Charlie")
  expect tab.is_disabled(button) and counts(tab)[0] == "8"
  strike_last_call(tab, "Bravo")
  expect crew_rows(tab)
    == ["Alpha 3 at the west portal 09:00", "Charlie 1 at the west portal 09:00"]
  expect counts(tab)[0] == "6" and not tab.is_visible(button)
}

test "the question is withdrawn if another tab changes the log, even by taking the crew away" {
  (tab, other) = (open_with_two_crews(), open_tab("/"))
  call_after(tab, 2m, "Alpha", "N1")
  asked = each("Alpha", "Bravo")
  ask(tab, asked)
  call_after(other, 0s, "Bravo", if asked == "Alpha" { "Still there" } else { "Count 2 out" })
  expect tab.is_visible(withdrawn) and not tab.is_visible("Strike it out")
  tab.click("Record")
  expect tab.count(css("td del")) == 0 and crew_rows(other)[0] == "Alpha 4 in N1 09:02"
}

test "two tabs that are both asked strike out one entry between them" {
  (tab, other) = (open_after_wrong_tap(), open_tab("/"))
  ask(tab, "Alpha")
  strike_last_call(other, "Alpha")
  expect tab.is_visible(withdrawn) and crew_rows(tab)[0] == "Alpha 4 at the west portal 09:00"
}

test "a tab that missed a save, or is out of date, strikes nothing out" {
  has_unsaved_entries = each(false, true)
  (tab, newer) = open_before_missed_save("Still there", has_unsaved_entries)

  ask(tab, "Alpha")
  miss_save(tab, newer)
  tab.click("Strike it out")
  expect tab.is_visible(withdrawn) and saved_log(tab) == newer
  expect crew_rows(tab)[0] == "Alpha 4 at the west portal 09:00"
  expect tab.is_disabled(button) == has_unsaved_entries
}

test "an entry that a later one depends on stays until that's struck out, and the board says why" {
  tab = open_with_two_crews()
  call_after(tab, 0s, "Alpha", "S1")
  set_down(tab, "Ladder")
  count_in(tab, 1)
  tab.click("S1")
  call_after(tab, 1m, "Charlie", "Pick up Ladder")
  before = saved_log(tab)
  ask(tab, "Alpha")
  expect tab.is_visible(
    "Nothing was struck out. “Alpha set down Ladder in S1.” at 09:00 has to stay, because “Charlie picked up Ladder in S1.” at 09:01 depends on it. Strike that out first, or log how things stand and add a remark."
  )
  expect saved_log(tab) == before and not tab.is_visible("Strike it out")

  for crew in ["Charlie", "Alpha"] { strike_last_call(tab, crew) }
  expect markers(tab, "in S1") == ["Alpha 4", "Charlie 1"]
}

test "a sweep that a hand-back rests on stays, and the board says to stop the traffic" {
  tab = open_with_two_crews()
  call_after(tab, 0s, "Alpha", "N1")
  call_after(tab, 9m, "Alpha", "N1 westbound")
  hand_back(tab, "North")
  ask(tab, "Alpha")
  expect tab.has_text(css("body"), "wasn't really clear, stop its traffic and close it.")
  expect verdicts(tab) == ["Open to traffic", "Clear"]
  close_again(tab, "North")
  ask(tab, "Alpha")
  expect tab.has_text(css("body"), "at 09:09 depends on it. Add a remark to say what was wrong.")
}

test "an alarm stands while another crew has intruded, and the record keeps both" {
  set_time_limit(120s)
  tab = open_with_two_crews()
  hand_back(tab, "North")
  for (crew, section) in [("Alpha", "N1"), ("Bravo", "N5")] {
    call_after(tab, 1m, crew, section)
    answer(tab, "By {section}")
  }

  wait(1m)
  strike_last_call(tab, "Alpha")
  expect alarms(tab) == ["Stop traffic in the north tube Bravo was in the north tube at 09:02."]
  tab.click("Record")
  first = "Alarm in the north tube from 09:01 to 09:03, when what raised it was struck out."
  expect tab.texts(css(".history p"))[1..]
    == [first, "Alarm in the north tube from 09:02. It still stands."]
  expect tab.has_text(css("tbody tr:last-child"), "Raises the north tube's alarm.")

  tab.click("Board")
  wait(1m)
  close_again(tab, "North")
  wait(1m)
  strike_last_call(tab, "Bravo")
  tab.reload()
  tab.click("Record")
  expect tab.texts(css(".history p"))[1..3]
    == [first, "Alarm in the north tube from 09:02 to 09:04, when the tube was closed."]
}
