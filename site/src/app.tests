import test_tabs { BrowserTab, css, open_blank_tab, open_tab, role, wait }
import ./steps {
  add_remark, choose, count_in, counts, crew_rows, latest, open_swept, replace_log, saved_log,
  verdicts,
}

with test_tabs

test "README.md's example runs as shown" {
  tab = open_tab("/")
  tab.click("Count a crew in")
  tab.type("People", "4")
  tab.click("Count in")
  expect latest(tab) == "09:00 Alpha counted in at the west portal: 4 people on foot."
  wait(3m)
  tab.click("N1 eastbound")
  expect latest(tab) == "09:03 Alpha swept N1 eastbound." and tab.is_visible("1 of 9 sweeps hold")
  tab.click("N1")
  expect latest(tab) == "09:03 Alpha in N1. Cancels N1." and tab.is_visible("Sweep N1 again")
}

test "a new night has every section unswept and every door shut" {
  tab = open_tab("/")
  expect tab.count(css(".section.unswept")) == 14
  expect tab.texts(css(".doors")) == ["shut", "shut", "shut", "shut"]
}

test "doors stay as they were reported after a reload, and a double click reports them once" {
  tab = open_tab("/")
  tab.double_click("P2 doors open")
  tab.reload()
  expect tab.texts(css(".doors")) == ["shut", "open", "shut", "shut"]
}

test "the clock shows local time, and runs past midnight" {
  tab = open_blank_tab()
  tab.set_time_zone("Pacific/Honolulu")
  tab.visit("/")
  expect tab.texts(css(".clock")) == ["23:00"]
  wait(65m)
  expect tab.texts(css(".clock")) == ["00:05"]
}

test "a saved log that doesn't replay is reported, and nothing shows clear" {
  tab = open_swept()
  saved = saved_log(tab)
  replace_log(tab, saved.replace(`"n3"`, `"s3"`))
  expect tab.has_text(role(:alert), "can't be read") and verdicts(tab) == ["Not clear", "Not clear"]
  expect tab.has_text(role(:alert), "any alarm is lost")

  count_in(tab, 1)
  expect crew_rows(tab) == ["Alpha 1 at the west portal 09:00"]
  expect verdicts(tab) == ["Not clear", "Not clear"]
}

test "typing a name doesn't hide that the saved log was lost" {
  tab = open_swept()
  tab.click("N1")
  replace_log(tab, "\{")
  tab.click("Record")
  tab.type("Controller", "R. Caduff")
  tab.click("Board")
  expect latest(tab).contains("The saved log couldn't be read")
}

test "whatever is done first after a log is lost, the record begins by saying so" {
  first_step = each("count in", "doors", "remark", "name")
  tab = open_swept()
  replace_log(tab, "\{")
  match first_step {
    "count in" => count_in(tab, 1)
    "doors" => tab.click("P1 doors open")
    "remark" => add_remark(tab, "Calling everyone")
    else => {
      tab.click("Record")
      tab.type("Supervisor", "M. Imhof")
    }
  }

  tab.reload()
  tab.click("Record")
  reports = tab.texts(css("td:nth-child(3)"))
  expect reports.first()
    == "Remark: The saved log couldn't be read, so anything that was logged before this is missing."
  expect reports.size == if first_step == "name" { 1 } else { 2 }
}

test "with the storage full, reports still count, and the controller is warned" {
  tab = open_swept()
  tab.set_storage_full(true)
  tab.click("N1")
  tab.click("S1")
  expect verdicts(tab) == ["Not clear", "Not clear"]
  expect tab.has_text(role(:alert), "couldn't be saved")
}

test "the browser asks before a tab is left, just while it has entries that aren't saved" {
  (is_full_at_last, messages) = each((true, "Leave site?"), (false, ""))
  tab = open_swept()
  tab.set_storage_full(true)
  tab.click("N1")
  tab.set_storage_full(is_full_at_last)
  tab.click("Still there")
  tab.reload()
  expect tab.browser_messages().join(" ") == messages
}

test "two tabs with forms open at once lose nobody, and can't count one crew in twice" {
  tabs = [open_tab("/"), open_tab("/")]
  for i, tab in tabs {
    tab.click("Count a crew in")
    tab.type("People", "{i + 3}")
  }

  tabs[0].click("Count in")
  expect tabs[1].is_disabled("Count in")
  tabs[1].type("Call sign", "Bravo")
  tabs[1].click("Count in")

  // Both start to split three people off Bravo's four, and the second tab gets there first.
  choose(tabs[0], "Bravo")
  for tab in tabs {
    tab.click("Split")
    tab.type("People", "3")
  }

  tabs[1].click("Split off")
  tabs[0].type("Call sign", "Delta")
  expect tabs[0].is_disabled("Split off")
  for tab in tabs {
    tab.reload()
    expect crew_rows(tab).map(row => row.cut_text(" at ").0) == ["Alpha 3", "Bravo 1", "Charlie 3"]
    expect counts(tab) == ["7", "0", "7", "0"]
  }
}

test "both screens fit a phone, a tablet and a laptop" {
  set_time_limit(120s)
  tab = open_tab("/")
  tab.click("Try a practice night")
  tab.type("Calls logged", "13")
  for width in [360, 830, 1280] {
    tab.resize(width, 800)
    for name in ["Record", "Board"] {
      tab.click(name)
      expect not tab.overflows_horizontally(css("html"))
    }
  }
}

test "each marker is drawn beside its place, and each junction between its sections" {
  set_time_limit(120s)
  tab = open_tab("/")
  tab.resize(1440, 900)
  tab.click("Try a practice night")
  tab.type("Calls logged", "13")
  (alpha, junction) = (middle(tab, "Alpha, 2 people at P4 north"), middle(tab, "P4 north"))
  (bravo, section) = (middle(tab, "Bravo, 3 people in S4"), middle(tab, "S4"))
  expect (alpha.0 - junction.0).abs() < 2.0 and alpha.1 < junction.1
  expect (bravo.0 - section.0).abs() < 2.0 and bravo.1 > section.1
  expect middle(tab, "N4").0 < junction.0 < middle(tab, "N5").0
  expect junction.1 < middle(tab, "P4").1 < section.1
}

fn middle(tab: BrowserTab, target: Str) -> (F64, F64) {
  box = tab.bounding_box(target)
  (box.x + box.width / 2.0, box.y + box.height / 2.0)
}

test "random use never breaks the page" {
  set_time_limit(120s)
  open_swept().run_random_steps(150)
}
