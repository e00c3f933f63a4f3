// Which way a crew went: when that's asked, and which ways are offered.
import test_tabs { css, open_tab, wait }
import ../steps { answer, answers, drawn_as, latest, markers, open_swept, tick, verdicts }

with test_tabs

test "a position with one possible route is logged at a tap, and cancels what it crossed" {
  tab = open_swept()
  wait(10m)
  tab.click("N3")
  expect markers(tab, "in N3") == ["Alpha 4"] and drawn_as(tab, "entered") == "N1 N2 N3"
}

test "a confirmed way through shut doors leaves them open" {
  tab = open_swept()
  wait(5m)
  tab.click("P1")
  expect tab.texts(css(".answer b")) == ["By N1 → P1", "By S1 → P1", "Route unknown"]
  expect tab.is_visible("Doors recorded shut: P1")
  answer(tab, "By S1 → P1")
  expect drawn_as(tab, "entered") == "S1 P1"
  expect tab.texts(css(".doors")) == ["open", "shut", "shut", "shut"]
}

test "a vehicle with doors open has many ways, and the longer ones are a tap away" {
  tab = open_tab("/")
  tab.click("Count a crew in")
  tab.type("People", "2")
  tab.type("Traveling", "By vehicle")
  tab.click("Count in")
  tab.click("P2 doors open")
  wait(5m)
  tab.click("East portal")
  expect tab.is_visible("Which way did Alpha go?") and tab.count(css(".answer")) == 4
  tab.click("Show all 5 ways")
  answer(tab, "By S1 → S2 → P2 → N3 → N4 → N5")
  expect markers(tab, "at the east portal") == ["Alpha 2"]
}

test "a crew that leaves a section may have gone round by its other end" {
  (way, entered, doors, south) =
    each(("By N1", "N1", "shut", "Clear"), ("By N1 → P1 → S1", "N1 S1 P1", "open", "Not clear"))
  tab = open_swept()
  wait(10m)
  tab.click("N1")
  tab.click("P1 doors open")
  wait(10m)
  tab.click("P1 doors open")
  tab.click("West portal")
  expect tab.is_visible("Which way did Alpha go?")
  expect answers(tab) == ["By N1", "By N1 → P1 → S1", "Route unknown"]
  answer(tab, way)
  expect drawn_as(tab, "entered") == entered and tab.texts(css(".doors"))[0] == doors
  expect verdicts(tab)[1] == south
}

test "a way round through doors that stayed shut isn't asked about" {
  tab = open_swept()
  wait(10m)
  tab.click("N1")
  wait(10m)
  tab.click("West portal")
  expect latest(tab) == "09:20 Alpha at the west portal." and verdicts(tab)[1] == "Clear"
}

test "a crew may have entered a section by its other end, if it had the time" {
  (time, offered, entered) =
    each((10m, "By N1, By S1 → P1 → N1, Route unknown", ""), (1m, "", "N1"))
  tab = open_swept()
  tab.click("P1 doors open")
  wait(time)
  tab.click("N1")
  expect answers(tab).join(", ") == offered and drawn_as(tab, "entered") == entered
}

test "a crew may have gone round to the junction at the end of its own section" {
  tab = open_swept()
  wait(10m)
  tab.click("N2")
  tab.click("P1 doors open")
  tab.click("P2 doors open")
  wait(10m)
  tab.click("P1 north")
  expect answers(tab) == ["By N2", "By N2 → P2 → S2 → P1", "Route unknown"]
  answer(tab, "By N2 → P2 → S2 → P1")
  expect latest(tab) == "09:20 Alpha at P1 north, by N2 → P2 → S2 → P1. Cancels S2, P1, P2."
}

test "a crew that's still there is asked nothing, unless it's unsure of its route" {
  tab = open_swept()
  tab.click("N1")
  tab.click("P1 doors open")
  wait(20m)
  tab.click("Still there")
  expect latest(tab) == "09:20 Alpha still in N1."
  tab.click(tick)
  tab.click("Still there")
  expect answers(tab) == ["Route unknown"]
}
