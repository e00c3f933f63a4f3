// When a crew is ticked as "Unsure of their route", and what that does.
import random
import test_tabs { BrowserTab, css, open_tab, wait }
import ../steps {
  answer, answers, call_after, choose, count_in, crew_rows, drawn_as, heading, is_flagged_as_quick,
  latest, markers, open_swept, open_swept_with_bravo, split_off, strike, strike_last_call, tick,
  verdicts,
}

with test_tabs

const names: List<Text> = ["Alpha", "Bravo", "Charlie"]

// A plain model of a night's ticks, and of the positions that stand in its log.
data Ticks { is_lost: List<Bool> = [false, false, false], calls: List<Heard> = [] }
data Heard { crew: Int, is_unknown: Bool }

fn Ticks.strike(edit self, index: Int) {
  struck = @calls.remove(index)
  if struck.is_unknown { @is_lost[struck.crew] = true }
}

// It's one long run of drawn calls, since a page is slow to open hundreds of times.
test "a crew is unsure from its tick, or the strike of its unknown route, until it's unticked or its position is logged that night" {
  set_time_limit(120s)
  tab = open_tab("/")
  for _ in names { count_in(tab, 2) }

  var dice = random.new(1), model = Ticks {}

  // The real night's model is set aside during practice.
  var real: Ticks? = none
  for _ in 0..120 {
    if dice.below(12) == 0 {
      if real.take() is some(kept) {
        tab.click("Leave practice")
        model = kept
      } else {
        tab.click("Practice")
        for _ in names { count_in(tab, 2) }
        real = replace(edit model, Ticks {})
      }
    }

    crew = dice.below(3)
    choose(tab, names[crew])
    expect tab.is_checked(tick) == model.is_lost[crew]
    match dice.below(10) {
      0..=2 => {
        tab.click(tick)
        model.is_lost[crew] = not model.is_lost[crew]
      }
      3 if not model.calls.is_empty() => {
        strike(tab)
        model.strike(model.calls.size - 1)
      }
      4 => if model.calls.find_last_where(it => it.crew == crew) is some(last) {
        strike_last_call(tab, names[crew])
        model.strike(last)
      }
      else => {
        is_unknown = model.is_lost[crew]
        tab.click("Still there")
        expect answers(tab) == if is_unknown { ["Route unknown"] } else { [] }
        if is_unknown and dice.below(3) == 0 {
          tab.click("Don't log it")
          continue
        }

        if is_unknown { answer(tab, "Route unknown") }
        model.calls.push(Heard { crew, is_unknown })
        model.is_lost[crew] = false
      }
    }
  }
}

// Alpha has been at the west portal for 20 minutes.
fn expect_unsure_on_the_way_to_n1(tab: BrowserTab) {
  choose(tab, "Alpha")
  expect tab.is_checked(tick)
  tab.click("N1")
  answer(tab, "Route unknown")
  expect drawn_as(tab, "in-doubt") == "N1 N2 N3 N4 S1 S2 S3 P1 P2 P3"
  expect verdicts(tab) == ["Not clear", "Not clear"]
}

test "striking out an unknown route ticks its crew again, by either button, and in that tab alone" {
  set_time_limit(120s)
  (tab, other) = (open_swept(), open_tab("/"))
  wait(20m)
  tab.click(tick)
  tab.click("N2")
  answer(tab, "Route unknown")
  if each(true, false) { strike(tab) } else { strike_last_call(tab, "Alpha") }
  choose(other, "Alpha")
  expect not other.is_checked(tick)
  expect_unsure_on_the_way_to_n1(tab)
}

test "striking out a stated route ticks nobody" {
  tab = open_swept()
  wait(20m)
  tab.click("N2")
  if each(true, false) { strike(tab) } else { strike_last_call(tab, "Alpha") }
  expect markers(tab, "at the west portal") == ["Alpha 4"] and not tab.is_checked(tick)
}

fn begin_practice_with_alpha(tab: BrowserTab) {
  tab.click("Practice")
  tab.click("Log it for me")
  expect crew_rows(tab) == ["Alpha 4 at the west portal 22:00"] and not tab.is_checked(tick)
}

test "a real crew's tick outlasts a practice night, and doesn't reach it" {
  tab = open_swept()
  wait(20m)
  tab.click(tick)
  begin_practice_with_alpha(tab)
  tab.click("Leave practice")
  expect_unsure_on_the_way_to_n1(tab)
}

test "a practice night's tick reaches neither the real night nor the next practice" {
  tab = open_swept()
  begin_practice_with_alpha(tab)
  tab.click(tick)
  tab.click("Leave practice")
  choose(tab, "Alpha")
  expect not tab.is_checked(tick)
  tab.click("Practice")
  count_in(tab, 4)
  expect not tab.is_checked(tick)
}

test "a crew stays unsure of its route if it's tapped again" {
  tab = open_swept()
  wait(10m)
  tab.click(tick)
  choose(tab, "Alpha")
  tab.click("N1")
  expect answers(tab) == ["Route unknown"]
}

test "a crew stays unsure of its route while another crew's call is taken" {
  tab = open_swept()
  count_in(tab, 2)
  wait(20m)
  choose(tab, "Alpha")
  tab.click(tick)
  choose(tab, "Bravo")
  tab.click("Still there")
  expect latest(tab) == "09:20 Bravo still at the west portal."
  choose(tab, "Alpha")
  tab.click("Still there")
  expect answers(tab) == ["Route unknown"]
}

test "a crew that's unsure of its route has to give a position before it can sweep" {
  tab = open_tab("/")
  count_in(tab, 2)
  tab.click(tick)
  expect tab.count(css(".sweep")) == 0
  count_in(tab, 3)
  expect tab.count(css(".sweep")) == 2
}

test "an unsure crew's impossible jump is offered its ways too, and any answer takes the tick" {
  tab = open_swept_with_bravo()
  call_after(tab, 1m, "Alpha", tick)
  tab.click("P1 north")
  expect heading(tab) == "Is Alpha really at P1 north?"
  expect answers(tab) == ["By N1", "Route unknown"]
  answer(tab, "By N1")
  expect is_flagged_as_quick(tab) and not tab.is_checked(tick)
  expect drawn_as(tab, "entered") == "N1" and tab.count(css(".section.holds")) == 13
}

test "winding a practice night takes its ticks, and only a reload takes the real night's" {
  tab = open_swept_with_bravo()
  call_after(tab, 0s, "Alpha", tick)
  begin_practice_with_alpha(tab)
  for is_slid in [false, true] {
    call_after(tab, 0s, "Alpha", tick)
    expect tab.is_checked(tick)
    if is_slid { tab.type("Calls logged", "3") } else { tab.click("Log it for me") }
    choose(tab, "Alpha")
    expect not tab.is_checked(tick)
  }

  tab.click("Leave practice")
  for is_reloaded in [false, true] {
    if is_reloaded { tab.reload() }
    choose(tab, "Alpha")
    expect tab.is_checked(tick) != is_reloaded
  }
}

test "striking out a split doesn't pass the party's tick to its crew" {
  tab = open_swept()
  split_off(tab, 2)
  call_after(tab, 0s, "Bravo", tick)
  strike_last_call(tab, "Alpha")
  expect crew_rows(tab) == ["Alpha 4 at the west portal 09:00"] and not tab.is_checked(tick)
}
