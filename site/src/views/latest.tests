import test_tabs { css, open_tab }
import ../steps { count_in, latest, open_swept, strike, verdicts }

with test_tabs

test "a slip of the finger is struck out, once that's confirmed" {
  tab = open_swept()
  tab.click("N1")
  expect latest(tab) == "09:00 Alpha in N1. Cancels N1. North tube no longer clear."
  tab.click("Strike out")
  tab.click("Cancel")
  expect verdicts(tab) == ["Not clear", "Clear"]
  strike(tab)
  expect verdicts(tab) == ["Clear", "Clear"]
  expect latest(tab) == "09:00 Alpha counted in at the west portal: 4 people on foot."
}

test "an entry from another tab isn't struck out in place of the one that was asked about" {
  tab = open_swept()
  other = open_tab("/")
  tab.click("Strike out")
  other.click("P1 doors open")
  tab.click("Strike it out")
  expect latest(tab)
    == "09:00 P1 doors opened. North tube no longer clear. South tube no longer clear."
  expect tab.count(css(".crew")) == 1
}

test "nor is the entry at the same index of a night that another tab has started since" {
  tab = open_tab("/")
  other = open_tab("/")
  tab.click("P1 doors open")
  tab.click("Strike out")
  other.click("Record")
  other.click("Start a new night")
  other.click("Clear the board")
  other.click("Board")
  count_in(other, 4)
  tab.click("Strike it out")
  expect latest(tab) == "09:00 Alpha counted in at the west portal: 4 people on foot."
  expect tab.is_visible("The log changed in another tab, so nothing was struck out.")
}

test "a remark is logged as it was typed" {
  tab = open_tab("/")
  expect tab.is_disabled("Strike out")
  tab.click("Add a remark")
  tab.press_in("Remark", "enter")
  expect latest(tab) == "Nothing has been logged."
  tab.type("Remark", "Fan 3 is <loud>")
  tab.click("Log it")
  expect latest(tab) == "09:00 Remark: Fan 3 is <loud>"
}
