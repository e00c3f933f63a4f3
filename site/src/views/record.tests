import test_tabs { BrowserTab, css, open_tab, wait }
import ../rules/night { Night }
import ../rules/samples
import ../steps {
  answer, blockers, close_again, count_in, hand_back, intrude_by_doors, open_saved, open_swept,
  open_with_traffic, set_down, strike,
}

with test_tabs

fn column(tab: BrowserTab, number: Int) -> List<Text> { tab.texts(css("td:nth-child({number})")) }

test "the record has each entry, its effect and the number inside, with mistakes crossed out" {
  tab = open_tab("/")
  count_in(tab, 3)
  wait(8m)
  tab.click("N1 eastbound")
  tab.click("P1 southbound")
  tab.click("S2")
  wait(1m)
  strike(tab)
  wait(5m)
  tab.click("West portal")
  answer(tab, "By P1 → N1")

  tab.click("Record")
  expect column(tab, 2) == ["09:00", "09:08", "09:08", "09:08", "09:14"]
  expect column(tab, 3) == [
    "Alpha counted in at the west portal: 3 people on foot.",
    "Alpha swept N1 eastbound.",
    "Alpha swept P1 southbound.",
    "Alpha in S2.",
    "Alpha at the west portal, by P1 → N1.",
  ]
  expect column(tab, 4).filter(it => it != "")
    == ["P1 doors now open.", "Struck out at 09:09.", "Cancels N1, P1."]
  expect column(tab, 5) == ["0", "3", "3", "3", "0"]
  expect tab.texts(css("del")) == ["Alpha in S2."]
}

test "a position that was struck out keeps the route that was logged" {
  tab = open_swept()
  wait(10m)
  tab.click("N3")
  strike(tab)
  tab.click("Record")
  expect tab.texts(css("del")) == ["Alpha in N3, by N1 → N2 → N3."]
}

test "the printed record has the verdicts, the sweeps and the names, and no controls" {
  tab = open_swept()
  tab.click("S1")
  tab.click("Record")
  tab.type("Controller", "R. Caduff")
  tab.type("Supervisor", "M. Imhof")
  tab.reload()
  tab.click("Record")
  expect tab.is_visible("Print the record")

  tab.set_printing(true)
  expect not tab.is_visible("Print the record") and not tab.is_visible("Board")
  expect tab.texts(css(".findings p")) == ["North tube: CLEAR", "South tube: NOT CLEAR"]
  expect blockers(tab).size == 2
  expect tab.texts(css(".sweeps li"))[4..6]
    == ["N5 Swept 00:00, Sweeper", "S1 Canceled 09:00, Alpha"]
  expect tab.texts(css(".signatures p"))
    == ["Controller R. Caduff", "Responsible supervisor M. Imhof"]

  // That's one more than a table's usual page.
  expect column(tab, 1).size == 26
}

fn findings(tab: BrowserTab) -> List<Text> {
  tab.click("Record")
  found = tab.texts(css(".findings p"))
  tab.click("Board")
  found
}

test "the record isn't clear with people, equipment or open doors, though every sweep holds" {
  tab = open_swept()
  tab.click("P3 doors open")
  expect findings(tab) == ["North tube: NOT CLEAR", "South tube: NOT CLEAR"]
  tab.click("P3 doors open")
  wait(8m)
  tab.click("N1 eastbound")
  expect findings(tab) == ["North tube: NOT CLEAR", "South tube: CLEAR"]

  set_down(tab, "Cones")
  wait(8m)
  tab.click("N1 westbound")
  expect tab.count(css(".section.holds")) == 14
  expect findings(tab) == ["North tube: NOT CLEAR", "South tube: CLEAR"]
}

test "a very busy night is recorded in full" {
  set_time_limit(120s)
  var busy = Night()

  // A full sweep is 24 reports.
  for _ in 0..25 {
    for report in samples.full_sweep() { busy.log(report, samples.at(0)) }
  }

  tab = open_saved(busy)
  count_in(tab, 4)
  tab.click("N1")
  tab.click("Record")
  expect column(tab, 1).size == 602 and column(tab, 3)[601] == "Alpha in N1."
}

fn traffic_lines(tab: BrowserTab) -> List<Text> { tab.texts(css(".history p")) }

test "the record lists each hand-back with the sweeps that it rested on, whatever happens later" {
  set_time_limit(120s)
  tab = open_with_traffic(["North", "South"])
  wait(1m)
  strike(tab)
  wait(14m)
  close_again(tab, "North")
  wait(1m)
  tab.click("Still there")
  for number in 1..=5 {
    wait(4m)
    tab.click("N{number} eastbound")
  }

  hand_back(tab, "North")
  tab.reload()
  tab.click("Record")
  tab.set_printing(true)
  expect traffic_lines(tab) == [
    "09:05 North tube handed back to traffic by R. Keller.",
    "09:05 South tube handed back to traffic by R. Keller. Struck out at 09:06.",
    "09:20 North tube closed to traffic.",
    "09:41 North tube handed back to traffic by R. Keller.",
  ]
  expect tab.texts(css(".history del")) == ["09:05 South tube handed back to traffic by R. Keller."]
  expect tab.count(css(".rested-on li")) == 27

  // The sample's sweeps were all logged in one moment, so they're flagged.
  expect tab.texts(css(".rested-on li:first-child")) == [
    "N1 Swept 00:00, Sweeper Flagged: Implausibly quick.",
    "S1 Swept 00:00, Sweeper Flagged: Implausibly quick.",
    "N1 Swept 09:25, Alpha",
  ]
}

test "the record lists each alarm's start and end, however it ended" {
  tab = open_with_traffic(["North", "South"])
  wait(1m)
  tab.click("S1")
  answer(tab, "By S1")
  wait(1m)
  strike(tab)
  wait(3m)
  tab.click("N1")
  answer(tab, "By N1")
  wait(1m)
  intrude_by_doors(tab)
  close_again(tab, "South")
  strike(tab)
  wait(1m)
  close_again(tab, "North")
  tab.click("Record")
  expect traffic_lines(tab)[2..] == [
    "Alarm in the south tube from 09:06 to 09:07, when what raised it was struck out.",
    "Alarm in the north tube from 09:10 to 09:12, when the tube was closed.",
    "Alarm in the south tube from 09:11. It still stands.",
    "09:11 South tube closed to traffic. Struck out at 09:11.",
    "09:12 North tube closed to traffic.",
  ]
  expect column(tab, 4).has("Raises the north tube's alarm.")
}
