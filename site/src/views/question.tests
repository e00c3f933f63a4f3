import test_tabs { BrowserTab, css, open_tab, wait }
import ../rules/night { Night }
import ../rules/samples
import ../steps {
  answer, answers, choose, confirm, count_in, crew_rows, drawn_as, latest, markers, merge,
  open_saved, open_swept, question, split_off, tick, verdicts,
}

with test_tabs

test "a position with one possible route is logged at a tap, and cancels what it crossed" {
  tab = open_swept()
  wait(10m)
  tab.click("N3")
  expect markers(tab, "in N3") == ["Alpha 4"] and drawn_as(tab, "entered") == "N1 N2 N3"
}

test "an impossible jump changes nothing unless it's confirmed" {
  tab = open_swept()
  wait(2m)
  tab.click("P3 south")
  expect tab.is_visible("Is Alpha really at P3 south?")
  expect tab.is_visible("1,500 m is too far for 2 min")
  tab.press("enter")
  expect markers(tab, "at the west portal") == ["Alpha 4"] and drawn_as(tab, "entered") == ""

  tab.click("P3 south")
  answer(tab, "Route unknown")
  expect markers(tab, "at P3 south") == ["Alpha 4"] and drawn_as(tab, "holds") == ""
  expect tab.has_text(css(".latest"), "Alpha at P3 south, route unknown. Implausibly quick.")
}

test "a confirmed way through shut doors leaves them open" {
  tab = open_swept()
  wait(5m)
  tab.click("P1")
  expect tab.texts(css(".answer b")) == ["By N1 → P1", "By S1 → P1", "Route unknown"]
  expect tab.is_visible("Doors recorded shut: P1")
  answer(tab, "By S1 → P1")
  expect drawn_as(tab, "entered") == "S1 P1"
  expect tab.texts(css(".doors")) == ["open", "shut", "shut", "shut"]
}

test "each answer says and draws what it would cancel" {
  tab = open_swept()
  wait(1h)
  tab.click("East portal")
  expect tab.texts(css(".cost"))[..3]
    == ["Cancels N1, N2, N3, N4, N5", "Cancels S1, S2, S3, S4, S5", "Cancels no sweeps"]
  expect tab.count(css(".answer:first-child .used")) == 5
  expect tab.count(css(".answer:first-child .used.line-n3")) == 1 and tab.count(css(".road")) == 1
  answer(tab, "By pass road")
  expect tab.count(css(".section.holds")) == 14
}

test "an unknown route cancels what was shown, however long the answer takes" {
  tab = open_swept()
  wait(6m)
  tab.click(tick)
  tab.click("P1 north")
  expect tab.texts(css(".cost")) == ["Cancels N1, N2, S1, S2, P1"]
  wait(20m)
  answer(tab, "Route unknown")
  expect drawn_as(tab, "in-doubt") == "N1 N2 S1 S2 P1"
  expect not tab.is_checked(tick)
}

test "a crew inside is flagged after half an hour, until it gives its position again" {
  tab = open_swept()
  tab.click("N1")
  count_in(tab, 2)
  wait(31m + 30s)
  expect crew_rows(tab) == ["Alpha 4 in N1 31 min ago", "Bravo 2 at the west portal 09:00"]
  choose(tab, "Alpha")
  tab.click("Still there")
  expect crew_rows(tab)[0] == "Alpha 4 in N1 09:31"
}

test "a tap with no crew chosen logs nothing" {
  tab = open_swept()
  tab.reload()
  tab.click("N1")
  expect tab.is_visible("First tap the crew that's calling.") and drawn_as(tab, "entered") == ""
}

test "a question is withdrawn when another tab logs something" {
  tab = open_swept()
  other = open_tab("/")
  tab.click("N3")
  choose(other, "Alpha")
  other.click("S1")
  expect tab.count(css(".answer")) == 0 and markers(tab, "in S1") == ["Alpha 4"]
  expect tab.is_visible("The log changed in another tab. Enter Alpha's report again.")
}

test "a vehicle with doors open has many ways, and the longer ones are a tap away" {
  tab = open_tab("/")
  tab.click("Count a crew in")
  tab.type("People", "2")
  tab.type("Traveling", "By vehicle")
  tab.click("Count in")
  tab.click("P2 doors open")
  wait(5m)
  tab.click("East portal")
  expect tab.is_visible("Which way did Alpha go?") and tab.count(css(".answer")) == 4
  tab.click("Show all 5 ways")
  answer(tab, "By S1 → S2 → P2 → N3 → N4 → N5")
  expect markers(tab, "at the east portal") == ["Alpha 2"]
}

test "an answer's sketch has north at the top and west on the left, as the plan does" {
  tab = open_swept()
  tab.click("S1")
  tab.click("P4 north")
  (from, to) = (css(".answer:first-child .from"), css(".answer:first-child .to"))
  expect tab.attribute(from, "cx") == "30" and tab.attribute(from, "cy") == "49"
  expect tab.attribute(to, "cx") == "170" and tab.attribute(to, "cy") == "22"
}

test "a crew that leaves a section may have gone round by its other end" {
  (way, entered, doors, south) =
    each(("By N1", "N1", "shut", "Clear"), ("By N1 → P1 → S1", "N1 S1 P1", "open", "Not clear"))
  tab = open_swept()
  wait(10m)
  tab.click("N1")
  tab.click("P1 doors open")
  wait(10m)
  tab.click("P1 doors open")
  tab.click("West portal")
  expect tab.is_visible("Which way did Alpha go?")
  expect answers(tab) == ["By N1", "By N1 → P1 → S1", "Route unknown"]
  answer(tab, way)
  expect drawn_as(tab, "entered") == entered and tab.texts(css(".doors"))[0] == doors
  expect verdicts(tab)[1] == south
}

test "a way round through doors that stayed shut isn't asked about" {
  tab = open_swept()
  wait(10m)
  tab.click("N1")
  wait(10m)
  tab.click("West portal")
  expect latest(tab) == "09:20 Alpha at the west portal." and verdicts(tab)[1] == "Clear"
}

test "a crew may have entered a section by its other end, if it had the time" {
  (time, offered, entered) =
    each((10m, "By N1, By S1 → P1 → N1, Route unknown", ""), (1m, "", "N1"))
  tab = open_swept()
  tab.click("P1 doors open")
  wait(time)
  tab.click("N1")
  expect answers(tab).join(", ") == offered and drawn_as(tab, "entered") == entered
}

test "a crew may have gone round to the junction at the end of its own section" {
  tab = open_swept()
  wait(10m)
  tab.click("N2")
  tab.click("P1 doors open")
  tab.click("P2 doors open")
  wait(10m)
  tab.click("P1 north")
  expect answers(tab) == ["By N2", "By N2 → P2 → S2 → P1", "Route unknown"]
  answer(tab, "By N2 → P2 → S2 → P1")
  expect latest(tab) == "09:20 Alpha at P1 north, by N2 → P2 → S2 → P1. Cancels S2, P1, P2."
}

test "a crew that's still there is asked nothing, unless it's unsure of its route" {
  tab = open_swept()
  tab.click("N1")
  tab.click("P1 doors open")
  wait(20m)
  tab.click("Still there")
  expect latest(tab) == "09:20 Alpha still in N1."
  tab.click(tick)
  tab.click("Still there")
  expect answers(tab) == ["Route unknown"]
}

test "a crew stays unsure of its route if it's tapped again" {
  tab = open_swept()
  wait(10m)
  tab.click(tick)
  choose(tab, "Alpha")
  tab.click("N1")
  expect answers(tab) == ["Route unknown"]
}

test "a crew stays unsure of its route while another crew's call is taken" {
  tab = open_swept()
  count_in(tab, 2)
  wait(20m)
  choose(tab, "Alpha")
  tab.click(tick)
  choose(tab, "Bravo")
  tab.click("Still there")
  expect latest(tab) == "09:20 Bravo still at the west portal."
  choose(tab, "Alpha")
  tab.click("Still there")
  expect answers(tab) == ["Route unknown"]
}

fn heading(tab: BrowserTab) -> Text { tab.texts(css("#doubt")).join("") }

fn is_flagged(tab: BrowserTab) -> Bool { latest(tab).contains("Implausibly quick.") }

// Alpha is counted in at the west portal at 09:00, and calls from N1 at once.
fn open_in_n1() -> BrowserTab {
  tab = open_swept()
  tab.click("N1")
  tab
}

test "a crew can't cross the tunnel in a minute by calling from each section" {
  tab = open_in_n1()
  for section in ["N2", "N3", "N4", "N5"] {
    tab.click(section)
    expect heading(tab) == "Is Alpha really in {section}?"
    tab.click(css(".answer:first-child"))
    expect is_flagged(tab)
  }

  tab.click("East portal")
  expect heading(tab) == "Is Alpha really at the east portal?"
  expect tab.is_visible("2,450 m is too far for under a minute")
}

test "nor can a crew that has been working in the first section for a while" {
  tab = open_in_n1()
  wait(25m)
  tab.click("Still there")
  tab.click("N2")
  expect heading(tab) == ""
  tab.click("N2 eastbound")
  expect heading(tab) == "Did Alpha really walk all of N2?"
  expect tab.is_visible("It's 500 m long, and they were in N1 under a minute ago.")
  tab.click("Don't log it")
  tab.click("N3")
  expect heading(tab) == "Is Alpha really in N3?"
  expect tab.has_text(css(".question"), "They started out in N1 under a minute ago.")
  expect tab.is_visible("500 m is too far for under a minute")
}

test "the next section is questioned until there's been time to cross the first, still there or not" {
  (time, asked) = each((1m, "Is Alpha really in N2?"), (2m, ""))
  calls_again = each(false, true)
  tab = open_in_n1()
  wait(1m)
  if calls_again { tab.click("Still there") }
  wait(time)
  tab.click("N2")
  expect heading(tab) == asked and not is_flagged(tab)
}

test "a journey that's confirmed though too quick is flagged, and by an unknown route cancels all" {
  (way, holding) = each(("By N1 → N2", 12), ("Route unknown", 0))
  tab = open_in_n1()
  wait(2m)
  tab.click("N2")
  expect tab.is_visible("480 m is too far for 2 min")
  expect tab.texts(css(".cost")).last()
    == "Cancels N2, N3, N4, N5, S1, S2, S3, S4, S5, P1, P2, P3, P4"
  answer(tab, way)
  expect is_flagged(tab) and tab.count(css(".section.holds")) == holding
}

test "the sections add up, with one minute's grace in all" {
  (time, asked) = each((4m, "Is Alpha really in N3?"), (5m, ""))
  tab = open_in_n1()
  wait(3m)
  tab.click("N2")
  wait(time)
  tab.click("N3")
  expect heading(tab) == asked
}

test "a sweep from inside a section is questioned until there's been time to walk all of it" {
  (early, asked) = each((1m, "Did Alpha really walk all of N1?"), (0m, ""))
  (sweep, needed) = each(("N1 eastbound", 3m), ("N1 westbound", 7m))
  tab = open_in_n1()
  wait(needed - early)
  tab.click(sweep)
  expect heading(tab) == asked
  if asked != "" { tab.click(confirm) }
  expect drawn_as(tab, "entered") == "" and is_flagged(tab) == (asked != "")
}

test "a sweep back to where the crew came in is timed there and back" {
  set_time_limit(120s)
  there_and_back = "Did Alpha really walk all of N1? It's 480 m long, and they were at the west portal 6 min ago. They came in by the end where they finished, so they had to go there and back: 960 m."
  one_length =
    "Did Alpha really walk all of N1? It's 480 m long, and they were at the west portal 2 min ago."
  (has_vehicle, time, sweep, asked) = each(
    (false, 5m, "N1 westbound", there_and_back),
    (false, 6m, "N1 westbound", ""),
    (false, 2m, "N1 eastbound", ""),
    (true, 1m, "N1 westbound", one_length),
    (true, 2m, "N1 westbound", ""),
  )
  tab = open_swept()
  if has_vehicle { tab.click("Now has a vehicle") }
  wait(1m)
  tab.click("N1")
  wait(time)
  tab.click(sweep)
  expect question(tab) == asked
  if asked != "" { tab.click(confirm) }
  expect drawn_as(tab, "entered") == "" and is_flagged(tab) == (asked != "")
}

test "a sweep can't finish a journey that's too quick" {
  (time, asked) = each((4m, "Did Alpha really walk all of N2?"), (5m, ""))
  tab = open_in_n1()
  wait(3m)
  tab.click("N2")
  wait(time)
  tab.click("N2 eastbound")
  expect heading(tab) == asked
}

test "a crew can leave a section at once by the end that it came in by" {
  tab = open_in_n1()
  tab.click("West portal")
  expect latest(tab) == "09:00 Alpha at the west portal."
}

test "a crew that calls late from a section may already be at its far end" {
  tab = open_swept()
  wait(10m)
  tab.click("N1")
  tab.click("P1 north")
  expect latest(tab) == "09:10 Alpha at P1 north."
}

test "a question about a journey says where and when it started" {
  tab = open_in_n1()
  wait(3m)
  tab.click("N2")
  wait(4m)
  tab.click("N3")
  expect tab.has_text(
    css(".question"),
    "Alpha was in N2 4 min ago, and is now reported in N3. They started out at the west portal 7 min ago.",
  )
  expect tab.is_visible("980 m is too far for 7 min")
  tab.click("Don't log it")
  tab.click("N2 eastbound")
  expect tab.is_visible(
    "It's 500 m long, and they were at the west portal 7 min ago. They had 480 m to go to reach it."
  )
}

test "a saved night opens though it has a journey that was too quick, which is flagged" {
  var saved = Night()
  saved.log(:count_in("Alpha", 4, :on_foot, :west), samples.at(0))
  saved.log(:position("Alpha", :within(:n1), :stated([:west])), samples.at(0))
  saved.log(:position("Alpha", :within(:n2), :stated([:north_1])), samples.at(0))
  tab = open_saved(saved)
  expect markers(tab, "in N2") == ["Alpha 4"] and is_flagged(tab)
}

// The page's clock is half an hour behind the log, as if it had been put back from 09:30 or later.
test "once the clock is set back, a crew is asked its way, and an unknown route cancels all" {
  var saved = Night()
  for report in samples.full_sweep() { saved.log(report, samples.at(0)) }
  saved.log(:count_in("Alpha", 4, :on_foot, :west), Clock.now() + 30m)
  tab = open_saved(saved)
  choose(tab, "Alpha")
  tab.click("N1")
  expect heading(tab) == "Which way did Alpha go?"
  expect tab.has_text(css(".question"), "The clock has been set back")
  answer(tab, "Route unknown")
  expect drawn_as(tab, "holds") == ""
}

test "a crew can't hide a quick sweep by splitting and merging in the section" {
  (time, asked) = each((0m, "Did Alpha really walk all of N1?"), (3m, ""))
  tab = open_in_n1()
  split_off(tab, 2)
  merge(tab, "Bravo", "Alpha")
  wait(time)
  tab.click("N1 eastbound")
  expect heading(tab) == asked
  expect drawn_as(tab, "entered") == if asked == "" { "" } else { "N1" }
}

test "a party that's formed in a section is measured from its crew's calls" {
  tab = open_in_n1()
  split_off(tab, 2)
  choose(tab, "Bravo")
  tab.click("P1 north")
  expect heading(tab) == "Is Bravo really at P1 north?"
  expect tab.is_visible("480 m is too far for under a minute")
}

test "a crew that merged in a section is measured from the calls of both" {
  (joining, host) = each(("Bravo", "Alpha"), ("Alpha", "Bravo"))
  tab = open_in_n1()
  wait(25m)
  count_in(tab, 2)
  tab.click("N1")
  merge(tab, joining, host)
  tab.click("P2 north")
  expect heading(tab) == "Is {host} really at P2 north?"
  expect tab.is_visible("980 m is too far for under a minute")
}
