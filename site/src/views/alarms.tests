import test_tabs { BrowserTab, css, open_tab, role, wait }
import ../steps {
  alarms, answer, call_after, choose, close_again, count_in, fail_to_save, hand_back,
  intrude_by_doors, open_swept, open_with_traffic, split_off, strike, verdicts,
}

with test_tabs

const doors_alarm = "Stop traffic in the north tube P1 doors opened at 09:05."

test "an alarm is on both screens of every tab, and outlasts a reload and practice" {
  (tab, other) = (open_with_traffic(["North"]), open_tab("/"))
  expect alarms(other).is_empty()
  intrude_by_doors(tab)
  tab.reload()
  for it in [tab, other] {
    for screen in ["Record", "Board"] {
      it.click(screen)
      expect alarms(it) == [doors_alarm] and it.count(css(".alarm button")) == 0
    }
  }

  tab.click("Practice")
  for screen in ["Record", "Board"] {
    tab.click(screen)
    expect alarms(tab) == ["The real tunnel, not practice: {doors_alarm}"]
  }

  close_again(other, "North")
  expect alarms(tab).is_empty() and alarms(other).is_empty()
}

test "striking out a closing brings the alarm back, and striking out its cause ends it" {
  tab = open_with_traffic(["North"])
  intrude_by_doors(tab)
  close_again(tab, "North")
  strike(tab)
  expect alarms(tab) == [doors_alarm]
  strike(tab)
  expect alarms(tab).is_empty() and verdicts(tab) == ["Open to traffic", "Clear"]
}

test "a practice night's alarm says that it's practice, and is in no other tab" {
  tab = open_tab("/")
  tab.click("Practice")
  tab.type("Calls logged", "39")
  hand_back(tab, "South")
  intrude_by_doors(tab)
  expect alarms(tab) is [only] and only.starts_with("Practice only: Stop traffic in the south tube")
  expect alarms(open_tab("/")).is_empty()
  tab.click("Leave practice")
  expect alarms(tab).is_empty()
}

test "a tab that's out of date shows the saved log's traffic and alarm" {
  (first, second) = (open_swept(), open_tab("/"))
  fail_to_save(first, () => count_in(first, 2))
  wait(5m)
  hand_back(second, "North")
  expect first.has_text(role(:alert), "The saved log has the north tube open to traffic.")

  intrude_by_doors(second)
  expect alarms(first) == [doors_alarm]
  close_again(second, "North")
  expect alarms(first).is_empty()
}

test "closing a tube in a tab that's out of date doesn't hide the saved log's alarm" {
  (first, second) = (open_with_traffic(["North"]), open_tab("/"))
  intrude_by_doors(first)
  fail_to_save(first, () => count_in(first, 2))
  choose(second, "Alpha")
  second.click("Still there")
  expect alarms(first) == [doors_alarm]
  expect first.texts(css(".signal small")) == ["since 09:05. Tab out of date", "Tab out of date"]
  close_again(first, "North")
  expect alarms(first) == [doors_alarm] and alarms(second) == [doors_alarm]
}

test "an alarm doesn't name a party that split off inside until it calls" {
  tab = open_with_traffic(["North"])
  tab.click("N1")
  answer(tab, "By N1")
  split_off(tab, 2)
  about_alpha = "Stop traffic in the north tube Alpha was in the north tube at 09:05."
  expect alarms(tab) == [about_alpha]
  call_after(tab, 1m, "Bravo", "Still there")
  answer(tab, "Still there")
  expect alarms(tab) == ["{about_alpha} Bravo was in the north tube at 09:06."]
}
