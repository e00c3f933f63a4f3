import test_tabs { css, open_tab, wait }
import ../steps { count_in, crew_rows, open_swept, verdicts }

with test_tabs

test "a new night starts unswept, once everyone has gone and the old log is downloaded" {
  tab = open_swept()
  tab.click("Count 4 out")
  tab.click("Record")
  tab.click("Start a new night")
  tab.click("Cancel")
  expect tab.count(css("tbody tr")) == 26 and tab.downloads().is_empty()

  tab.click("Start a new night")
  tab.click("Clear the board")
  expect tab.downloads()[0].body
    .contains("09:00  Alpha counted out at the west portal with 4 people.")
  tab.click("Board")
  expect verdicts(tab) == ["Not clear", "Not clear"]
}

test "a new night can't be used to forget a crew, even one that another tab has just counted in" {
  tab = open_swept()
  tab.click("Count 4 out")
  tab.click("Record")
  tab.click("Start a new night")
  other = open_tab("/")
  count_in(other, 2)
  tab.click("Clear the board")
  expect tab.is_visible("First pick up all the equipment, and count every crew out.")
  expect crew_rows(other).size == 1
}

test "last night's log comes with a warning" {
  tab = open_tab("/")
  tab.click("P1 doors open")
  expect tab.count(css(".alert")) == 0
  tab.close()
  wait(22h)
  expect open_tab("/").has_text(css(".alert"), "This log began on Mar 1, 2027 at 09:00.")
}

test "equipment that was left behind holds up a new night" {
  tab = open_swept()
  tab.click("N1")
  tab.type("Equipment to set down", "Ladder")
  tab.press("enter")
  tab.click("West portal")
  tab.click("Count 4 out")
  tab.click("Record")
  tab.click("Start a new night")
  expect tab.is_visible("First pick up all the equipment, and count every crew out.")
}
