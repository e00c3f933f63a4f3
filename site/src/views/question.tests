// What an answer shows, and how long a question stays open. The files that end in _question.tests
// and _sweep.tests say when each one is asked.
import test_tabs { css, open_tab, wait }
import ../steps { answer, choose, drawn_as, markers, open_swept, tick }

with test_tabs

test "each answer says and draws what it would cancel" {
  tab = open_swept()
  wait(1h)
  tab.click("East portal")
  expect tab.texts(css(".cost"))[..3]
    == ["Cancels N1, N2, N3, N4, N5", "Cancels S1, S2, S3, S4, S5", "Cancels no sweeps"]
  expect tab.count(css(".answer:first-child .used")) == 5
  expect tab.count(css(".answer:first-child .used.line-n3")) == 1 and tab.count(css(".road")) == 1
  answer(tab, "By pass road")
  expect tab.count(css(".section.holds")) == 14
}

test "an unknown route cancels what was shown, however long the answer takes" {
  tab = open_swept()
  wait(6m)
  tab.click(tick)
  tab.click("P1 north")
  expect tab.texts(css(".cost")) == ["Cancels N1, N2, S1, S2, P1"]
  wait(20m)
  answer(tab, "Route unknown")
  expect drawn_as(tab, "in-doubt") == "N1 N2 S1 S2 P1"
  expect not tab.is_checked(tick)
}

test "a question is withdrawn when another tab logs something" {
  tab = open_swept()
  other = open_tab("/")
  tab.click("N3")
  choose(other, "Alpha")
  other.click("S1")
  expect tab.count(css(".answer")) == 0 and markers(tab, "in S1") == ["Alpha 4"]
  expect tab.is_visible("The log changed in another tab. Enter Alpha's report again.")
}

test "an answer's sketch has north at the top and west on the left, as the plan does" {
  tab = open_swept()
  tab.click("S1")
  tab.click("P4 north")
  (from, to) = (css(".answer:first-child .from"), css(".answer:first-child .to"))
  expect tab.attribute(from, "cx") == "30" and tab.attribute(from, "cy") == "49"
  expect tab.attribute(to, "cx") == "170" and tab.attribute(to, "cy") == "22"
}
