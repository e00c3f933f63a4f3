// What a controller does and reads, for the page tests to share.
import test_tabs { BrowserTab, css }

pub fn count_in(tab: BrowserTab, people: Int, portal: Str = "West portal") {
  tab.click("Count a crew in")
  tab.type("People", "{people}")
  tab.type("Portal", portal)
  tab.click("Count in")
}

pub fn choose(tab: BrowserTab, crew: Str) { tab.click(css(".crew b", text: crew)) }

pub fn crew_rows(tab: BrowserTab) -> List<Text> { tab.texts(css(".crew")) }

pub fn markers(tab: BrowserTab, place: Str) -> List<Text> {
  tab.texts(css("[aria-label='Recorded {place}'] .marker"))
}
