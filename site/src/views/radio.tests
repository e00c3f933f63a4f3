import test_tabs { BrowserTab, css, open_tab }
import ../rules/practice_calls { calls }
import ../rules/reports { Report }
import ../steps {
  add_remark, choose, count_in, counts, crew_rows, drawn_as, latest, saved_log, set_down, split_off,
  strike_last_call, tick, verdicts,
}
import ../wording

with test_tabs

// Enters a report with the controls that a person would use.
fn enter(tab: BrowserTab, report: Report) {
  if report is not :count_in(..) and report.caller() is some(name) { choose(tab, name) }
  match report {
    :count_in(_, people, _, portal) => count_in(tab, people, portal: portal.label)
    :count_out(_) => tab.click(css("[aria-label='Crew'] button", showing: " out"))
    :split(_, _, people, _) => split_off(tab, people)
    :merge(_, into) => tab.click("Join {into}")
    :position(_, place, route) => {
      if route == :unknown { tab.click(tick) }
      match place {
        :at(point) => tab.click(point.label)
        :within(section) => tab.click(section.label)
      }
    }
    :sweep(_, section, finish) => tab.click("{section.label} {wording.heading(section, finish)}")
    :set_down(_, item) => set_down(tab, item)
    :pick_up(_, item) => tab.click("Pick up {item}")
    :doors(passage, _) => tab.click("{passage.label} doors open")
    :hand_back(tube, _) => {
      tab.click("Hand back: {tube.label}")
      tab.type("Authorized by", "Keller")
      tab.click("Open it to traffic")
    }
    :remark(_) | :take_vehicle(_) | :close(_) => panic("the script has no such call")
  }
}

test "the whole practice night can be logged by hand, and the tubes clear and open only at its end" {
  set_time_limit(120s)
  tab = open_tab("/")
  tab.click("Try a practice night")
  for i, call in calls {
    expect tab.is_visible("{i} of 41 calls")
    expect verdicts(tab).map(it => it == "Clear") == [37 <= i <= 39, i >= 38]
    enter(tab, call.report)

    // A question comes just where the call's tip leads the trainee to expect one.
    is_asked = tab.count(css(".answer")) > 0
    expect is_asked == (call.tip.contains("asks which way") or call.tip.contains("Tick Unsure"))
    if is_asked { tab.click(css(".answer:first-child")) }
  }

  expect tab.is_visible("The radio falls quiet.") and tab.is_disabled("Log it for me")
  expect counts(tab) == ["7", "0", "0", "7"]
  expect tab.texts(css(".clock")) == ["00:15"]
  expect verdicts(tab) == ["Open to traffic", "Open to traffic"]
}

test "the slider winds the night, and the board gets back on the script after a wrong tap" {
  tab = open_tab("/")
  tab.click("Try a practice night")
  tab.type("Calls logged", "19")
  tab.click("N4")
  expect tab.has_text(css(".tip"), "That isn't what was called.")
  tab.click("Log it for me")
  expect drawn_as(tab, "holds") == "N3 N4 P4"
  expect drawn_as(tab, "in-doubt") == "N1 N2 P1" and drawn_as(tab, "entered") == "N5"
}

test "a wrong tap is struck out from behind a later call, and the practice clock runs on" {
  tab = open_tab("/")
  count_in(tab, 9)
  real = saved_log(tab)
  tab.click("Practice")
  tab.type("Calls logged", "3")
  tab.click("N2")
  enter(tab, calls[3].report)
  strike_last_call(tab, "Alpha")
  expect crew_rows(tab) == ["Alpha 4 at P1 north 22:09", "Bravo 3 in S4 22:18"]
  expect tab.is_visible("4 of 41 calls") and tab.texts(css(".clock")) == ["22:19"]

  // The remark is logged at 22:28, and outlasts the entry that moved the clock on to then.
  enter(tab, calls[4].report)
  tab.click("Still there")
  add_remark(tab, "Wrong crew")
  strike_last_call(tab, "Bravo")
  expect latest(tab) == "22:28 Remark: Wrong crew" and tab.texts(css(".clock")) == ["22:28"]
  expect saved_log(tab) == real
}

test "striking out a scripted call from behind others leaves the script, and keeps the time" {
  tab = open_tab("/")
  tab.click("Practice")
  tab.type("Calls logged", "10")
  strike_last_call(tab, "Bravo")
  expect tab.is_visible("4 of 41 calls") and not tab.has_text(css(".plan"), "Generator")
  expect tab.texts(css(".clock")) == ["22:47"]
  tab.click("Log it for me")
  expect tab.is_visible("5 of 41 calls") and tab.has_text(css(".plan"), "Generator")
}

test "practice leaves the real night alone, and its record says what it is" {
  tab = open_tab("/")
  count_in(tab, 9)
  tab.click("Practice")
  tab.click("Log it for me")
  tab.click("N1")
  tab.click("Record")
  tab.type("Controller", "Trainee")
  expect tab.is_visible("Practice only. This is not a real closure.")

  tab.click("Leave practice")
  expect tab.value("Controller") == "" and tab.count(css("tbody tr")) == 1
  tab.click("Board")
  expect crew_rows(tab) == ["Alpha 9 at the west portal 09:00"] and tab.count(css(".caller")) == 0
}

test "on a phone, a practice night's Clear can't be taken for the real tunnel's" {
  tab = open_tab("/")
  tab.resize(390, 800)
  count_in(tab, 9)
  tab.click("N1")
  expect not tab.is_visible("Practice, not the real tunnel")
  tab.click("Practice")
  tab.type("Calls logged", "39")
  expect verdicts(tab) == ["Clear", "Clear"] and tab.is_visible("Practice, not the real tunnel")
}

test "wherever a practice night's verdicts show, so does the fact that it's practice" {
  set_time_limit(120s)
  tab = open_tab("/")
  tab.click("Practice")
  for (screen, label) in [
    ("Board", "Practice, not the real tunnel"),
    ("Record", "Practice only. This is not a real closure."),
  ] {
    tab.click(screen)
    for width in [1280, 830, 360] {
      tab.resize(width, 800)
      for is_printing in [true, false] {
        tab.set_printing(is_printing)
        expect tab.is_visible(label)
      }
    }
  }
}
