// What a controller does and reads, for the page tests to share.
import json
import test_tabs { BrowserTab, css, open_tab, wait }
import ./rules/night { Night }
import ./rules/samples

pub fn count_in(tab: BrowserTab, people: Int, portal: Str = "West portal") {
  tab.click("Count a crew in")
  tab.type("People", "{people}")
  tab.type("Portal", portal)
  tab.click("Count in")
}

pub fn choose(tab: BrowserTab, crew: Str) { tab.click(css(".crew b", text: crew)) }

pub fn crew_rows(tab: BrowserTab) -> List<Text> { tab.texts(css(".crew")) }

pub fn markers(tab: BrowserTab, place: Str) -> List<Text> {
  tab.texts(css("[aria-label='Recorded {place}'] .marker"))
}

pub fn answers(tab: BrowserTab) -> List<Text> { tab.texts(css(".answer b")) }

pub fn answer(tab: BrowserTab, title: Str) { tab.click(css(".answer b", text: title)) }

// The sections that the plan draws in this state.
pub fn drawn_as(tab: BrowserTab, state: Str) -> Text {
  tab.texts(css(".section.{state} b")).join(" ")
}

// Opens the page with every sweep holding, and Alpha's four people calling from the west portal.
pub fn open_swept() -> BrowserTab {
  var swept = Night()
  for report in samples.full_sweep() { swept.log(report, samples.at(0)) }

  tab = open_tab("/")
  tab.store(:unsent, "tonight", json.encode(swept))
  count_in(tab, 4)
  tab
}

pub fn verdicts(tab: BrowserTab) -> List<Text> { tab.texts(css(".signal strong")) }

pub fn blockers(tab: BrowserTab) -> List<Text> { tab.texts(css(".blockers li")) }

pub fn latest(tab: BrowserTab) -> Text { tab.texts(css(".latest"))[0] }

pub fn strike(tab: BrowserTab) {
  tab.click("Strike out")
  tab.click("Strike it out")
}

pub fn hand_back(tab: BrowserTab, tube: Str) {
  tab.click("Hand back: {tube} tube")
  tab.type("Authorized by", "R. Keller")
  tab.click("Open it to traffic")
}

pub fn close_again(tab: BrowserTab, tube: Str) {
  tab.click("Close again: {tube} tube")
  tab.click("It has stopped: close the tube")
}

// As `open_swept`, but it's now 09:05, and these tubes have just been handed back.
pub fn open_with_traffic(tubes: [Str]) -> BrowserTab {
  tab = open_swept()
  wait(5m)
  for tube in tubes { hand_back(tab, tube) }
  tab
}

// This is empty if nothing is being asked.
pub fn question(tab: BrowserTab) -> Text { tab.texts(css(".question h2, .question p")).join(" ") }

pub fn alarms(tab: BrowserTab) -> List<Text> { tab.texts(css(".alarm")) }

pub fn strike_last_call(tab: BrowserTab, crew: Str) {
  choose(tab, crew)
  tab.click("Strike out their last entry")
  tab.click("Strike it out")
}
