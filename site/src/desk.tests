import random
import test_tabs { open_tab }
import ./steps { answers, count_in }

with test_tabs

const names: List<Text> = ["Alpha", "Bravo", "Charlie"]

// It's one long run of drawn calls, since a page is slow to open hundreds of times.
test "a crew is unsure from its tick until it's unticked or its position is logged" {
  set_time_limit(120s)
  tab = open_tab("/")
  for _ in names { count_in(tab, 2) }

  var dice = random.new(1), is_lost = [false; 3]
  for _ in 0..80 {
    crew = dice.below(3)
    steps.choose(tab, names[crew])
    expect tab.is_checked("Unsure of their route") == is_lost[crew]
    if dice.below(2) == 0 {
      tab.click("Unsure of their route")
      is_lost[crew] = not is_lost[crew]
      continue
    }

    tab.click("Still there")
    expect answers(tab) == if is_lost[crew] { ["Route unknown"] } else { [] }
    if not is_lost[crew] { continue }
    is_lost[crew] = dice.below(2) == 0
    if is_lost[crew] { tab.click("Don't log it") } else { steps.answer(tab, "Route unknown") }
  }
}
