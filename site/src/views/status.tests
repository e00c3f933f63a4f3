import test_tabs { css, open_tab, wait }
import ../steps { answer, blockers, count_in, counts, open_swept, set_down, tick, verdicts }

with test_tabs

test "an empty tunnel isn't clear until it has been swept" {
  tab = open_tab("/")
  expect verdicts(tab) == ["Not clear", "Not clear"]
  expect blockers(tab)
    == ["14 sections not yet swept N1, N2, N3, N4, N5, S1, S2, S3, S4, S5, P1, P2, P3, P4 both"]
}

test "a tube whose sweeps all hold isn't clear with people or equipment at a junction" {
  tab = open_swept()
  expect verdicts(tab) == ["Clear", "Clear"] and blockers(tab).is_empty()
  wait(8m)
  tab.click("S1 eastbound")
  expect verdicts(tab) == ["Clear", "Not clear"]
  expect blockers(tab) == ["Alpha is inside 4 people at P1 south south"]

  set_down(tab, "Cones")
  wait(8m)
  tab.click("S1 westbound")
  expect verdicts(tab) == ["Clear", "Not clear"]
  expect blockers(tab) == ["Cones at P1 south Set down by Alpha at 09:08 south"]
}

test "each canceled sweep and open door is listed with its cause and its tube" {
  tab = open_swept()
  wait(4m)
  tab.click("N2")
  expect tab.texts(css(".signal small")) == ["7 of 9 sweeps hold", "9 of 9 sweeps hold"]
  tab.click("P4 doors open")
  count_in(tab, 1, portal: "East portal")
  tab.click(tick)
  tab.click("Still there")
  answer(tab, "Route unknown")
  expect blockers(tab) == [
    "Alpha is inside 4 people in N2 north",
    "P4 doors are open both",
    "Sweep N1 again Entered by Alpha at 09:04 north",
    "Sweep N2 again Entered by Alpha at 09:04 north",
    "Sweep N5 again Bravo's route unknown at 09:04 north",
    "Sweep S5 again Bravo's route unknown at 09:04 south",
  ]
}

test "everyone counted in is inside, at a portal or counted out" {
  tab = open_swept()
  tab.click("N1")
  count_in(tab, 7)
  expect tab.texts(css(".counts dt")) == ["Counted in", "Inside", "At portals", "Counted out"]
  expect counts(tab) == ["13", "4", "7", "2"]
}
