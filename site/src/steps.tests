// What a controller does and reads, for the page tests to share.
import json
import test_tabs { BrowserTab, css, open_tab, wait }
import ./rules/night { Night }
import ./rules/samples

// Opening the page

pub fn open_saved(night: Night) -> BrowserTab {
  tab = open_tab("/")
  replace_log(tab, json.encode(night))
  tab
}

// Opens the page with every sweep holding, and Alpha's four people calling from the west portal.
pub fn open_swept() -> BrowserTab {
  var swept = Night()
  for report in samples.full_sweep() { swept.log(report, samples.at(0)) }

  tab = open_saved(swept)
  count_in(tab, 4)
  tab
}

// As `open_swept`, but Bravo's two people are at the west portal too, and are calling.
pub fn open_swept_with_bravo() -> BrowserTab {
  tab = open_swept()
  count_in(tab, 2)
  tab
}

// As `open_swept`, but Alpha has called from N1 at once, at 09:00.
pub fn open_in_n1() -> BrowserTab {
  tab = open_swept()
  tab.click("N1")
  tab
}

// As `open_swept`, but it's now 09:05, and these tubes have just been handed back.
pub fn open_with_traffic(tubes: [Str]) -> BrowserTab {
  tab = open_swept()
  wait(5m)
  for tube in tubes { hand_back(tab, tube) }
  tab
}

// Logging and striking out

pub const tick = "Unsure of their route"
pub const confirm = "They confirm it: log the sweep"
pub const walk_only = "Log the walk, without clearance"

pub fn count_in(tab: BrowserTab, people: Int, portal: Str = "West portal") {
  tab.click("Count a crew in")
  tab.type("People", "{people}")
  tab.type("Portal", portal)
  tab.click("Count in")
}

pub fn choose(tab: BrowserTab, crew: Str) { tab.click(css(".crew b", text: crew)) }

pub fn call_after(tab: BrowserTab, delay: Duration, crew: Str, control: Str) {
  wait(delay)
  choose(tab, crew)
  tab.click(control)
}

pub fn answer(tab: BrowserTab, title: Str) { tab.click(css(".answer b", text: title)) }

pub fn split_off(tab: BrowserTab, people: Int) {
  tab.click("Split")
  tab.type("People", "{people}")
  tab.click("Split off")
}

pub fn merge(tab: BrowserTab, joining: Str, host: Str) {
  choose(tab, joining)
  tab.click("Join {host}")
}

pub fn set_down(tab: BrowserTab, item: Str) {
  tab.type("Equipment to set down", item)
  tab.press("enter")
}

pub fn add_remark(tab: BrowserTab, text: Str) {
  tab.click("Add a remark")
  tab.type("Remark", text)
  tab.click("Log it")
}

pub fn hand_back(tab: BrowserTab, tube: Str) {
  tab.click("Hand back: {tube} tube")
  tab.type("Authorized by", "R. Keller")
  tab.click("Open it to traffic")
}

// Opens P1's doors while a tube has traffic, which has to be confirmed.
pub fn intrude_by_doors(tab: BrowserTab) {
  tab.click("P1 doors open")
  tab.click(css(".reply"))
}

pub fn close_again(tab: BrowserTab, tube: Str) {
  tab.click("Close again: {tube} tube")
  tab.click("It has stopped: close the tube")
}

pub fn strike(tab: BrowserTab) {
  tab.click("Strike out")
  tab.click("Strike it out")
}

pub fn strike_last_call(tab: BrowserTab, crew: Str) {
  choose(tab, crew)
  tab.click("Strike out their last entry")
  tab.click("Strike it out")
}

// Reading the page

pub fn crew_rows(tab: BrowserTab) -> List<Text> { tab.texts(css(".crew")) }

pub fn markers(tab: BrowserTab, place: Str) -> List<Text> {
  tab.texts(css("[aria-label='Recorded {place}'] .marker"))
}

// The sections that the plan draws in this state.
pub fn drawn_as(tab: BrowserTab, state: Str) -> Text {
  tab.texts(css(".section.{state} b")).join(" ")
}

pub fn holds(tab: BrowserTab, section: Str) -> Bool {
  tab.count(css(".section.holds b", text: section)) == 1
}

pub fn verdicts(tab: BrowserTab) -> List<Text> { tab.texts(css(".signal strong")) }

// These are "Counted in", "Inside", "At portals" and "Counted out".
pub fn counts(tab: BrowserTab) -> List<Text> { tab.texts(css(".counts dd")) }

pub fn blockers(tab: BrowserTab) -> List<Text> { tab.texts(css(".blockers li")) }

pub fn alarms(tab: BrowserTab) -> List<Text> { tab.texts(css(".alarm")) }

pub fn latest(tab: BrowserTab) -> Text { tab.texts(css(".latest"))[0] }

pub fn is_flagged_as_quick(tab: BrowserTab) -> Bool { latest(tab).contains("Implausibly quick.") }

// These two are empty if nothing is being asked.
pub fn heading(tab: BrowserTab) -> Text { tab.texts(css("#doubt")).join("") }

pub fn question(tab: BrowserTab) -> Text { tab.texts(css(".question h2, .question p")).join(" ") }

pub fn answers(tab: BrowserTab) -> List<Text> { tab.texts(css(".answer b")) }

// The saved log

pub fn saved_log(tab: BrowserTab) -> Text {
  tab.stored(:unsent, "tonight") else panic("nothing was saved")
}

// The tab hears of this as it would of another tab's save.
pub fn replace_log(tab: BrowserTab, log: Str) { tab.store(:unsent, "tonight", log) }

// Another tab saves this log while this one is frozen, so it isn't told.
pub fn miss_save(tab: BrowserTab, log: Str) { tab.store(:unsent, "tonight", log, is_heard: false) }

// Returns the log that these taps lead to, for `miss_save`, and puts the tab back as it was.
pub fn log_after(tab: BrowserTab, taps: fn()) -> Text {
  older = saved_log(tab)
  taps()
  newer = saved_log(tab)
  replace_log(tab, older)
  newer
}

// The storage is full for just these taps, so the tab can't save them.
pub fn fail_to_save(tab: BrowserTab, taps: fn()) {
  tab.set_storage_full(true)
  taps()
  tab.set_storage_full(false)
}

// Returns a tab where Bravo has just been counted in, and a log for it to miss, in which Alpha
// pressed this control instead. Missing that puts it out of date if it has unsaved entries.
pub fn open_before_missed_save(control: Str, has_unsaved_entries: Bool) -> (BrowserTab, Text) {
  tab = open_swept()
  newer = log_after(tab, () => tab.click(control))
  if has_unsaved_entries { fail_to_save(tab, () => count_in(tab, 2)) } else { count_in(tab, 2) }
  (tab, newer)
}
