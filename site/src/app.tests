import test_tabs { css, open_blank_tab, open_tab, role, wait }
import ./steps { count_in, crew_rows, open_swept, verdicts }

with test_tabs

test "a new night has every section unswept and every door shut" {
  tab = open_tab("/")
  expect tab.count(css(".section.unswept")) == 14
  expect tab.texts(css(".doors")) == ["shut", "shut", "shut", "shut"]
}

test "doors stay as they were reported after a reload, and a double click reports them once" {
  tab = open_tab("/")
  tab.double_click("P2 doors open")
  tab.reload()
  expect tab.texts(css(".doors")) == ["shut", "open", "shut", "shut"]
}

test "the clock shows local time, and runs past midnight" {
  tab = open_blank_tab()
  tab.set_time_zone("Pacific/Honolulu")
  tab.visit("/")
  expect tab.texts(css(".clock")) == ["23:00"]
  wait(65m)
  expect tab.texts(css(".clock")) == ["00:05"]
}

test "a saved log that doesn't replay is reported, and nothing shows clear" {
  tab = open_swept()
  saved = tab.stored(:unsent, "tonight") else panic("nothing was saved")
  tab.store(:unsent, "tonight", saved.replace(`"n3"`, `"s3"`))
  expect tab.has_text(role(:alert), "can't be read") and verdicts(tab) == ["Not clear", "Not clear"]

  count_in(tab, 1)
  expect crew_rows(tab) == ["Alpha 1 at the west portal 09:00"]
  expect verdicts(tab) == ["Not clear", "Not clear"]
}

test "with the storage full, reports still count, and the controller is warned" {
  tab = open_swept()
  tab.set_storage_full(true)
  tab.click("N1")
  tab.click("S1")
  expect verdicts(tab) == ["Not clear", "Not clear"]
  expect tab.has_text(role(:alert), "couldn't be saved")
}
