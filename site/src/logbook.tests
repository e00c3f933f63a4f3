// Tabs that share a log, when one of them can't save.
import random
import test_tabs { BrowserTab, css, open_tab, role, wait }
import ./steps {
  add_remark, blockers, choose, count_in, fail_to_save, latest, markers, miss_save,
  open_before_missed_save, open_swept, replace_log, saved_log, verdicts,
}

with test_tabs

const reason = "This tab is out of date Another tab has saved changes that it lacks both"

// Both tubes are Clear in two tabs, and the first has failed to save Bravo's count-in. Alpha is
// calling in the second.
fn open_after_failed_save() -> (BrowserTab, BrowserTab) {
  (first, second) = (open_swept(), open_tab("/"))
  fail_to_save(first, () => count_in(first, 2, portal: "East portal"))
  choose(second, "Alpha")
  (first, second)
}

fn reports(tab: BrowserTab) -> List<Text> { tab.texts(css("td:nth-child(3)")) }

test "a tab that couldn't save is out of date once another has, and shows no tube clear" {
  (first, second) = open_after_failed_save()
  expect first.has_text(role(:alert), "couldn't be saved")
  expect not first.has_text(role(:alert), "out of date") and verdicts(first) == ["Clear", "Clear"]

  second.click("N1")
  expect verdicts(first) == ["Not clear", "Not clear"] and blockers(first) == [reason]
  expect first.has_text(role(:alert), "This tab is out of date.")
  expect not first.has_text(css("main"), "the tunnel is empty")

  first.click("Record")
  first.set_printing(true)
  expect first.texts(css(".findings p")) == ["North tube: NOT CLEAR", "South tube: NOT CLEAR"]
  expect blockers(first) == [reason] and not first.has_text(css("main"), "the tunnel is empty")
  expect reports(first).last() == "Bravo counted in at the east portal: 2 people on foot."
  expect markers(open_tab("/"), "in N1") == ["Alpha 4"]
}

test "a tab that's out of date keeps logging, but neither overwrites the log nor announces a clear" {
  (first, second) = open_after_failed_save()
  first.click("Record")
  expect first.has_text(css("table"), "North tube clear.")
  second.click("N1")
  expect not first.has_text(css("table"), "tube clear.")

  first.click("Board")
  for _ in 0..2 { first.click("P1 doors open") }
  expect latest(first) == "09:00 P1 doors shut." and verdicts(first) == ["Not clear", "Not clear"]
  expect latest(open_tab("/")).starts_with("09:00 Alpha in N1.")
}

test "a tab that's out of date can't start a new night, even if it has already asked to" {
  (first, second) = (open_swept(), open_tab("/"))
  fail_to_save(first, () => first.click("Count 4 out"))
  first.click("Record")
  first.click("Start a new night")
  choose(second, "Alpha")
  second.click("N1")
  first.click("Clear the board")
  expect reports(first).last() == "Alpha counted out at the west portal with 4 people."
  expect first.is_disabled("Start a new night") and first.downloads().is_empty()
}

test "a practice night still clears in a tab that's out of date, which the real night doesn't" {
  (first, second) = open_after_failed_save()
  second.click("N1")
  first.click("Practice")
  first.type("Calls logged", "39")
  expect verdicts(first) == ["Clear", "Clear"] and first.has_text(role(:alert), "out of date")
  first.click("Leave practice")
  expect verdicts(first) == ["Not clear", "Not clear"]
}

test "a tab that couldn't replace an unreadable log keeps its entries, and overwrites nobody's" {
  (first, second) = (open_swept(), open_tab("/"))
  replace_log(first, "\{")
  fail_to_save(first, () => count_in(first, 2, portal: "East portal"))
  count_in(second, 4)
  second.click("N1")
  first.click("P1 doors open")
  expect markers(open_tab("/"), "in N1") == ["Alpha 4"]
  expect markers(first, "at the east portal") == ["Alpha 2"] and blockers(first).has(reason)
}

test "the log that replaces an unreadable one is saved whole once there's room" {
  tab = open_swept()
  replace_log(tab, "\{")
  fail_to_save(tab, () => count_in(tab, 2))
  tab.click("N1")
  expect tab.count(role(:alert)) == 0
  expect markers(open_tab("/"), "in N1") == ["Alpha 2"] and saved_remarks(tab).size == 1
}

// A frozen tab isn't told of another's save.
test "a tab that missed a save stops showing clear within a second" {
  has_unsaved_entries = each(false, true)
  (tab, newer) = open_before_missed_save("P1 doors open", has_unsaved_entries)
  expect verdicts(tab) == ["Clear", "Clear"]

  miss_save(tab, newer)
  wait(1s)
  expect verdicts(tab) == ["Not clear", "Not clear"]
  expect blockers(tab) == if has_unsaved_entries { [reason] } else { ["P1 doors are open both"] }
}

// A plain model of a tab, as the remarks that it holds.
data Holder { tab: BrowserTab, remarks: List<Text>, has_unsaved: Bool = false }

fn saved_remarks(tab: BrowserTab) -> List<Text> {
  saved = json.decode<Night>(saved_log(tab))
  saved.entries.filter_map(entry => if entry.report is :remark(text) { text } else { none })
}

// Remarks change no verdict, so all that can close a tube here is a tab's being behind.
test "of several tabs whose saves sometimes fail, just those that lack nothing saved show clear" {
  set_time_limit(120s)
  var dice = random.new(1), saved = List<Text>()
  var holders = [open_swept(), open_tab("/"), open_tab("/")].map(tab => Holder { tab, remarks: [] })
  for turn in 0..50 {
    edit holder = holders[dice.below(3)]
    if dice.below(4) == 0 {
      holder.tab.close()
      holder = Holder { tab: open_tab("/"), remarks: saved }
    } else {
      is_full = dice.below(3) == 0
      holder.tab.set_storage_full(is_full)
      add_remark(holder.tab, "Call {turn}")
      holder.remarks.push("Call {turn}")
      holder.has_unsaved = is_full or not saved.all(it => holder.remarks.has(it))
      if not holder.has_unsaved { saved = holder.remarks }
    }

    expect saved_remarks(holder.tab) == saved
    for edit other in holders {
      if not other.has_unsaved { other.remarks = saved }
      is_behind = not saved.all(it => other.remarks.has(it))
      expect verdicts(other.tab) == List.filled(2, if is_behind { "Not clear" } else { "Clear" })
      expect blockers(other.tab) == if is_behind { [reason] } else { [] }
      if other.remarks.last() is some(remark) {
        expect latest(other.tab) == "09:00 Remark: {remark}"
      }
    }
  }
}
