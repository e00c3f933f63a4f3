// What becomes of each dialog when the log changes under it.
import test_tabs { css, open_tab, wait }
import ./steps {
  add_remark, answer, crew_rows, markers, miss_save, open_before_missed_save, open_swept, saved_log,
  strike,
}

with test_tabs

const not_struck = "The log changed in another tab, so nothing was struck out."

test "another tab's entry withdraws a dialog that rests on the whole log, and the warning stays" {
  (control, warning) = each(
    ("N3", "The log changed in another tab. Enter Alpha's report again."),
    ("Hand back: North tube", "The log changed in another tab, so nothing was handed back."),
    ("Strike out their last entry", not_struck),
  )
  (tab, other) = (open_swept(), open_tab("/"))
  tab.click(control)
  expect tab.count(css("dialog")) == 1
  add_remark(other, "Fans off")
  wait(1m)
  expect tab.count(css("dialog")) == 0 and tab.is_visible(warning)
}

test "falling out of date withdraws just a hand-back or a crew's strike" {
  (control, stays) = each(
    ("N3", true),
    ("Strike out", true),
    ("Hand back: North tube", false),
    ("Strike out their last entry", false),
  )
  (tab, newer) = open_before_missed_save("Still there", true)
  tab.click(control)
  miss_save(tab, newer)
  wait(1s)
  expect tab.count(css("dialog")) == if stays { 1 } else { 0 }
}

test "a tab that's out of date still takes an answer, and strikes out its last entry" {
  (tab, newer) = open_before_missed_save("Still there", true)
  miss_save(tab, newer)
  tab.click("N2")
  answer(tab, "By N1 → N2")
  expect markers(tab, "in N2") == ["Bravo 2"]
  strike(tab)
  expect markers(tab, "in N2") == [] and saved_log(tab) == newer
}

test "striking out the last entry needs only that it's the last when that's confirmed" {
  is_last_again = each(false, true)
  (tab, other) = (open_swept(), open_tab("/"))
  tab.click("Strike out")
  add_remark(other, "Fans off")
  if is_last_again { strike(other) }
  tab.click("Strike it out")
  expect crew_rows(tab).is_empty() == is_last_again and tab.is_visible(not_struck) != is_last_again
  wait(1m)
  expect not tab.is_visible(not_struck)
}
