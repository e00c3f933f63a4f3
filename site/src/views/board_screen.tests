// What stays in sight on the board, and where.
import test_tabs { BrowserTab, css, open_tab, wait }
import ../steps {
  answer, choose, count_in, intrude_by_doors, open_swept, open_with_traffic, set_down,
}

with test_tabs

fn count_in_sight(tab: BrowserTab, target: Str, height: Int) -> Int {
  tab.bounding_boxes(css(target)).count(box => box.y >= 0.0 and box.y + box.height <= F64(height))
}

test "with eight crews, the signals and alarms stay in sight as a call is logged" {
  set_time_limit(120s)
  tab = open_with_traffic(["North", "South"])
  for _ in 0..7 { count_in(tab, 2) }
  intrude_by_doors(tab)
  for (width, height) in [(1366, 768), (1024, 768), (360, 740)] {
    tab.resize(width, height)
    choose(tab, "Hotel")
    tab.click("Still there")
    tab.scroll_by(css(".pad"), 0.0, 5000.0)
    wait(1s)
    expect count_in_sight(tab, "h1", height) == 0
    expect count_in_sight(tab, ".signal", height) == 2
      and count_in_sight(tab, ".alarm", height) == 2
    expect not tab.overflows_horizontally(css("html"))
  }
}

// Whether the element is wholly below the signals, and on the screen.
fn is_uncovered(tab: BrowserTab, target: Str) -> Bool {
  (signals, box) = (tab.bounding_box(css(".verdicts")), tab.bounding_box(css(target)))
  box.y >= signals.y + signals.height and box.y + box.height <= 768.0
}

test "on a laptop, the top of what prevents reopening stays in sight beside the eighth crew" {
  set_time_limit(120s)
  tab = open_swept()
  tab.resize(1366, 768)
  for _ in 0..7 { count_in(tab, 2) }
  choose(tab, "Alpha")
  tab.click("N1")
  for is_list_long in [false, true] {
    if is_list_long {
      choose(tab, "Bravo")
      tab.click("N5")
      answer(tab, "Route unknown")
    }

    tab.scroll_by(css(".pad"), 0.0, 5000.0)
    wait(1s)
    expect count_in_sight(tab, ".crew:last-of-type", 768) == 1
      and count_in_sight(tab, ".signal", 768) == 2
    expect tab.texts(css(".blockers b"))[0] == "Alpha is inside"
    expect is_uncovered(tab, ".reasons h2") and is_uncovered(tab, ".blockers li:first-child")
    expect is_uncovered(tab, ".blockers li:last-child") != is_list_long
  }

  // The rest of a long list can still be reached.
  tab.scroll_by(css(".blockers li:first-child"), 0.0, 5000.0)
  wait(1s)
  expect is_uncovered(tab, ".blockers li:last-child")
}

test "the crew list is above the plan on a phone, and below it on a laptop" {
  set_time_limit(120s)
  tab = open_swept()
  for width in [360, 1366] {
    tab.resize(width, 768)
    (crew, plan) = (tab.bounding_box(css(".crew")), tab.bounding_box(css(".plan")))
    expect (crew.y < plan.y) == (width == 360) and plan.y < tab.bounding_box(css(".pad")).y
  }
}

test "long names are shown in full, and neighbors don't cover each other" {
  set_time_limit(120s)
  tab = open_swept()
  for place in ["S1", "P1 south", "P1"] {
    wait(5m)
    tab.click(place)
    if place == "P1" { answer(tab, "By P1") }
    set_down(tab, "Scissor lift 2")
  }

  for width in [360, 830, 1366] {
    tab.resize(width, 768)
    wait(1s)
    for place in ["in S1", "at P1 south", "in P1"] {
      marker = "[aria-label='Recorded {place}'] .equipment"
      expect not tab.overflows_horizontally(css(marker))
      expect not tab.overflows_horizontally(css("{marker} span"))
    }

    boxes = tab.bounding_boxes(css(".marker"))
    expect boxes.size == 4
    for i, a in boxes {
      expect boxes[..i].all(b => {
        (a.x + a.width / 2.0 - b.x - b.width / 2.0).abs() > (a.width + b.width) / 2.0 - 1.0
          or (a.y + a.height / 2.0 - b.y - b.height / 2.0).abs() > (a.height + b.height) / 2.0 - 1.0
      })
    }
  }
}
