// Reports that intrude on a tube that's open to traffic.
import test_tabs { BrowserTab, css, open_tab, wait }
import ../steps {
  alarms, answer, answers, choose, close_again, count_in, drawn_as, hand_back, latest, log_after,
  markers, miss_save, open_swept, open_with_traffic, question, saved_log, strike, tick, verdicts,
}

with test_tabs

const north_warning = "The north tube is open to traffic. An answer that intrudes raises the alarm."
const both_warning = "Both tubes are open to traffic. An answer that intrudes raises the alarm."
const stop_north = "Stop traffic in the north tube"
const stop_south = "Stop traffic in the south tube"

fn replies(tab: BrowserTab) -> List<Text> { tab.texts(css(".reply")) }

// What each answer intrudes on, in order.
fn marks(tab: BrowserTab) -> List<Text> {
  tab.texts(css(".answer")).map(text => text.cut_text("Intrudes on ").1 else "nothing")
}

test "a position in an open tube is questioned, and its alarm outlasts the crew" {
  tab = open_with_traffic(["North"])
  wait(5m)
  tab.click("N1")
  expect question(tab)
    == "Is Alpha really in N1? {north_warning} Alpha was at the west portal 10 min ago, and is now reported in N1."
  expect answers(tab) == ["By N1", "Route unknown"]
    and marks(tab) == ["the north tube", "the north tube"]
  saved = saved_log(tab)
  tab.click("Don't log it")
  expect alarms(tab).is_empty() and saved_log(tab) == saved

  tab.click("N1")
  answer(tab, "By N1")
  wait(1m)
  tab.click("Still there")
  answer(tab, "Still there")
  tab.click("West portal")
  answer(tab, "By N1")
  tab.click("Count 4 out")
  tab.reload()
  expect alarms(tab) == ["{stop_north} Alpha was in the north tube at 09:10."]
  close_again(tab, "North")
  expect alarms(tab).is_empty()
}

test "the other tube can be worked in, but opening a door intrudes, and shutting it ends nothing" {
  tab = open_with_traffic(["North"])
  wait(1m)
  tab.click("S1")
  wait(4m)
  tab.click("P1 south")
  expect question(tab) == ""
    and alarms(tab).is_empty()
    and markers(tab, "at P1 south") == ["Alpha 4"]

  wait(1m)
  tab.click("P1 doors open")
  expect question(tab) == "Have the doors of P1 really been opened? {north_warning}"
  expect replies(tab) == ["They confirm it: log the doors as open Intrudes on the north tube"]
  wait(1m)
  tab.click(css(".reply"))
  expect tab.texts(css(".doors"))[0] == "open"
  tab.click("P1 doors open")
  expect tab.texts(css(".doors"))[0] == "shut"
    and alarms(tab) == ["{stop_north} P1 doors opened at 09:11."]
}

test "an unknown route that might have intruded raises the alarm, until it's struck out" {
  tab = open_with_traffic(["North"])
  wait(1m)
  tab.click(tick)
  tab.click("Still there")
  expect answers(tab) == ["Route unknown"] and marks(tab) == ["the north tube"]
  answer(tab, "Route unknown")
  expect alarms(tab) == ["{stop_north} Alpha may have been in the north tube at 09:06."]
  expect drawn_as(tab, "in-doubt") == "S1"
  strike(tab)
  expect alarms(tab).is_empty() and verdicts(tab) == ["Open to traffic", "Clear"]
}

test "a sweep intrudes on its own tube, and a passage's on both" {
  tab = open_with_traffic(["North", "South"])
  wait(5m)
  tab.click("N1 eastbound")
  expect question(tab)
    == "Did Alpha really walk all of N1? {north_warning} A sweep in traffic clears nothing."
  expect replies(tab) == ["They confirm it: log the sweep Intrudes on the north tube"]
  tab.click(css(".reply"))
  expect markers(tab, "at P1 north") == ["Alpha 4"] and drawn_as(tab, "holds") == "P1 P2 P3 P4"
  expect latest(tab).starts_with("09:10 Alpha swept N1 eastbound. N1 not cleared: open to traffic.")
  north = "{stop_north} Alpha was in the north tube at 09:10."
  expect alarms(tab) == [north]

  wait(1m)
  tab.click("P1 southbound")
  expect question(tab).contains(both_warning)
  expect replies(tab) == ["They confirm it: log the sweep Intrudes on both tubes"]
  tab.click(css(".reply"))
  south = "{stop_south} Alpha was in the south tube at 09:11."
  expect alarms(tab) == [north, south] and tab.is_visible("swept 09:11")
  close_again(tab, "North")
  expect alarms(tab) == [south]
}

test "the ways through the tubes are marked, and the pass road isn't" {
  tab = open_with_traffic(["North", "South"])
  wait(1m)
  count_in(tab, 2)
  tab.click("Now has a vehicle")
  wait(14m)
  tab.click("East portal")
  expect question(tab).starts_with("Which way did Bravo go? {both_warning}")
  expect answers(tab)[2..] == ["By pass road", "Route unknown"]
  expect marks(tab) == ["the north tube", "the south tube", "nothing", "both tubes"]
  answer(tab, "By pass road")
  expect alarms(tab).is_empty() and markers(tab, "at the east portal") == ["Bravo 2"]
}

test "one question gives the intrusion and any other reason" {
  tab = open_with_traffic(["North"])
  count_in(tab, 2)
  tab.click("P3 north")
  expect question(tab).contains(north_warning) and question(tab).contains("can't see how")
  tab.click("Don't log it")
  tab.click("N1")
  answer(tab, "By N1")

  count_in(tab, 1)
  tab.click("N1 eastbound")
  expect question(tab)
    .starts_with("N1 can't be cleared {north_warning} Still recorded there: Bravo.")
  expect replies(tab) == ["Log the walk, without clearance Intrudes on the north tube"]
  tab.click("Don't log it")
  choose(tab, "Bravo")
  tab.click("West portal")
  answer(tab, "By N1")

  choose(tab, "Charlie")
  wait(1m)
  tab.click("N1 eastbound")
  for reason in [north_warning, "It's 480 m long", "Bravo may have been in N1 until 09:05"] {
    expect question(tab).contains(reason)
  }

  expect replies(tab).count(it => it.ends_with("Intrudes on the north tube")) == 2
  tab.click(css(".reply", showing: "without clearance"))
  expect alarms(tab) == [
    "{stop_north} Bravo was in the north tube at 09:05. Charlie was in the north tube at 09:06.",
  ]
}

// Returns a tab that lacks the north tube's hand-back, and the log that has it.
fn open_before_hand_back() -> (BrowserTab, Text) {
  tab = open_swept()
  newer = log_after(tab, () => hand_back(tab, "North"))
  wait(5m)
  (tab, newer)
}

test "a tab that missed the hand-back still asks first" {
  (tab, newer) = open_before_hand_back()
  miss_save(tab, newer)
  tab.click(each("N1", "N1 eastbound", "P1 doors open"))
  expect question(tab).contains(north_warning) and saved_log(tab) == newer
}

test "an answer that was given without knowing of the hand-back isn't logged" {
  (tab, newer) = open_before_hand_back()
  tab.click("East portal")
  miss_save(tab, newer)
  answer(tab, "Route unknown")
  expect tab.is_visible("The log changed in another tab. Enter Alpha's report again.")
  expect question(tab) == "" and saved_log(tab) == newer
}

test "a question about doors is withdrawn when another tab logs something" {
  (tab, other) = (open_with_traffic(["North"]), open_tab("/"))
  tab.click("P2 doors open")
  close_again(other, "North")
  expect question(tab) == ""
    and tab.is_visible("The log changed in another tab. Enter P2's report again.")
}
