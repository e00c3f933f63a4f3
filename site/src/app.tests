import test_tabs { css, open_blank_tab, open_tab, wait }

with test_tabs

test "a new night has every section unswept and every door shut" {
  tab = open_tab("/")
  expect tab.count(css(".section.unswept")) == 14
  expect tab.texts(css(".doors")) == ["shut", "shut", "shut", "shut"]
}

test "doors stay as they were reported after a reload, and a double click reports them once" {
  tab = open_tab("/")
  tab.double_click("P2 doors open")
  tab.reload()
  expect tab.texts(css(".doors")) == ["shut", "open", "shut", "shut"]
}

test "the clock shows local time, and runs past midnight" {
  tab = open_blank_tab()
  tab.set_time_zone("Pacific/Honolulu")
  tab.visit("/")
  expect tab.texts(css(".clock")) == ["23:00"]
  wait(65m)
  expect tab.texts(css(".clock")) == ["00:05"]
}
