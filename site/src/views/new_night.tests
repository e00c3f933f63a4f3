import test_tabs { css, open_tab, wait }
import ../steps {
  add_remark, alarms, answer, close_again, count_in, crew_rows, hand_back, intrude_by_doors,
  open_swept, open_with_traffic, set_down, verdicts,
}

with test_tabs

test "a new night starts unswept, once everyone has gone and the old log is downloaded" {
  tab = open_swept()
  tab.click("Count 4 out")
  tab.click("Record")
  tab.click("Start a new night")
  tab.click("Cancel")
  expect tab.count(css("tbody tr")) == 26 and tab.downloads().is_empty()

  tab.click("Start a new night")
  tab.click("Clear the board")
  expect tab.downloads()[0].body
    .contains("09:00  Alpha counted out at the west portal with 4 people.")
  tab.click("Board")
  expect verdicts(tab) == ["Not clear", "Not clear"]
}

test "a new night can't be used to forget a crew, even one that another tab has just counted in" {
  tab = open_swept()
  tab.click("Count 4 out")
  tab.click("Record")
  tab.click("Start a new night")
  other = open_tab("/")
  count_in(other, 2)
  tab.click("Clear the board")
  expect tab.is_visible("First pick up all the equipment, and count every crew out.")
  expect crew_rows(other).size == 1
}

test "last night's log comes with a warning" {
  tab = open_tab("/")
  tab.click("P1 doors open")
  expect tab.count(css(".alert")) == 0
  tab.close()
  wait(22h)
  expect open_tab("/").has_text(css(".alert"), "This log began on Mar 1, 2027 at 09:00.")
}

test "equipment that was left behind holds up a new night" {
  tab = open_swept()
  tab.click("N1")
  set_down(tab, "Ladder")
  tab.click("West portal")
  tab.click("Count 4 out")
  tab.click("Record")
  tab.click("Start a new night")
  expect tab.is_visible("First pick up all the equipment, and count every crew out.")
}

const during_alarm =
  "A new night can't start during an alarm. Stop the traffic, and close the tube."

test "a new night waits for an alarm to end, though everyone has gone" {
  tab = open_with_traffic(["North"])
  for place in ["N1", "West portal"] {
    tab.click(place)
    answer(tab, "By N1")
  }

  tab.click("Count 4 out")
  tab.click("Record")
  tab.click("Start a new night")
  expect tab.is_visible(during_alarm) and not tab.is_visible("Clear the board")

  tab.click("Board")
  close_again(tab, "North")
  tab.click("Record")
  tab.click("Start a new night")
  expect not tab.has_text(css("dialog"), "open to traffic")
  tab.click("Clear the board")
  expect tab.downloads()[0].body.contains("Alarm in the north tube from 09:05 to 09:05")
}

test "a new night begins with both tubes closed, and says so first if one is open" {
  tab = open_with_traffic(["South"])
  tab.click("Count 4 out")
  tab.click("Record")
  tab.click("Start a new night")
  expect tab.has_text(
    css("dialog"),
    "The south tube is open to traffic. The new night begins with both tubes closed.",
  )
  tab.click("Clear the board")
  expect tab.downloads()[0].body.contains("by R. Keller. \n  S1 Swept 00:00, Sweeper.")
  tab.click("Board")
  expect verdicts(tab) == ["Not clear", "Not clear"]
}

test "a new night can't be used to forget another tab's alarm or hand-back" {
  is_alarm = each(false, true)
  (tab, other) = (open_with_traffic(["North"]), open_tab("/"))
  tab.click("Count 4 out")
  tab.click("Record")
  tab.click("Start a new night")
  if is_alarm { intrude_by_doors(other) } else { hand_back(other, "South") }

  tab.click("Clear the board")
  expect tab.is_visible(
    if is_alarm {
      during_alarm
    } else {
      "Another tab has handed a tube back, so nothing was cleared."
    }
  )
  expect verdicts(other)[0] == "Open to traffic" and alarms(other).is_empty() != is_alarm
}

// The sample's log began years ago.
test "an old log comes with no warning while both tubes are open" {
  tab = open_with_traffic(["North"])
  expect tab.has_text(css(".alert"), "This log began on")
  hand_back(tab, "South")
  expect tab.count(css(".alert")) == 0
  close_again(tab, "North")
  expect tab.has_text(css(".alert"), "This log began on")
}

test "the question outlasts another tab's remark, which the downloaded log has, with both names" {
  (tab, other) = (open_tab("/"), open_tab("/"))
  tab.click("P1 doors open")
  tab.click("Record")
  tab.type("Controller", "Control 1")
  tab.type("Supervisor", "Shift lead")
  tab.click("Start a new night")
  add_remark(other, "Fans off")
  tab.click("Clear the board")
  expect tab.downloads().map(file => file.name) == ["tunnel-log-2027-03-01.txt"]
  expect tab.downloads()[0].text().lines() == [
    "Grauhorn Tunnel: radio log",
    "Controller: Control 1",
    "Supervisor: Shift lead",
    "",
    "Mar 1, 2027 at 09:00  P1 doors opened. ",
    "Mar 1, 2027 at 09:00  Remark: Fans off ",
  ]
  expect tab.value("Controller") == "" and tab.value("Supervisor") == ""
  expect other.texts(css(".doors")) == ["shut", "shut", "shut", "shut"]
}
