# Tunnel Clearance Board

This is a board for the controller who works the radio while a two-tube road tunnel is closed for
the night. Crews call in as they move about, and you tap in what they say. The board works out which
parts of the tunnel are still known to be empty, asks about reports that look wrong, lists what
prevents reopening, and prints the night's record for the supervisor.

It's a web page with no server, written in Stet. To open it, run this in the project's folder, and
go to the address that it prints:

    stet run --watch

**Try a practice night** on the first screen talks you through 41 radio calls. The Grauhorn Tunnel
is made up, and this isn't a certified safety system.

## An example

A crew *sweeps* a stretch of the tunnel by walking all of it and finding it empty. The sweep *holds*
until someone goes back in, which *cancels* it. Begin with an empty board. The times here are for a
start at 09:00.

1. Press **Count a crew in**, type 4 under **People**, and press **Count in**. Below the plan, the
   board says "09:00 Alpha counted in at the west portal: 4 people on foot."
2. Wait three minutes. The first stretch, N1, is 480 m long, and the board would question a sweep
   that came any sooner.
3. Press **N1 eastbound**. The board says "09:03 Alpha swept N1 eastbound.", and the north tube's
   signal says "1 of 9 sweeps hold".
4. Alpha now goes back in, so tap **N1** on the plan. The board says "09:03 Alpha in N1. Cancels
   N1.", and **Preventing reopening** lists "Sweep N1 again".

## What is proved, and what is only tested

Stet proves the rules in `site/src/rules` for every input on which they return an answer. Above all,
it's proved that:

- A crew that's reported going into a swept stretch cancels its sweep.
- If a crew doesn't know its route, that cancels every sweep that it had time to get to.
- Splitting and merging crews keeps the exact head count.
- A tube is never clear, and can't be opened, with people or equipment recorded inside.
- Taking back a mistaken entry erases nothing from the record.

Each rule below that's proved ends with *(Proved.)*, which covers the terms that it uses.
**Everything else is only tested.** That includes the page's own part in any rule: giving the rules
the right crew and time, asking when they say so, drawing and printing their answers, saving, and
sharing the log between tabs. The proofs also believe the reports, the clock, the two top speeds and
the tunnel's lengths, as [Limits](#limits) explains.

In case a rule and its proof share a mistake, tests compare the ways, speeds, sweeps and strikes
with plain models. In other tests, simulated crews really wander about, and no sweep may hold where
they trod. Page tests read back what the board shows, and one of them runs the example above.

## The rules

### The tunnel

            N1      N2      N3      N4      N5
         ┌───────o───────o───────o───────o───────┐
    West o       │P1     │P2     │P3     │P4     o East
         └───────o───────o───────o───────o───────┘
            S1      S2      S3      S4      S5

The north and south *tubes* run between two *portals*, which are outside, and are also joined by a
road over the pass. Four *passages* link the tubes, and meet them at *junctions*. A *section* is a
passage or one of a tube's own five stretches. Passages count as part of both tubes, so each tube
has nine sections. Each report that you log is an *entry*.

- A tube is *Clear* exactly when it has no people or equipment recorded in it, its nine sweeps hold,
  and every door is shut. **Preventing reopening** lists every such obstacle and nothing else, but
  leaves out the stretches of a tube that's open to traffic. *(Proved.)*
- Every report that fits the board is accepted, however doubtful, and any other changes nothing.
  *(Proved.)*

### Crews, equipment and doors

A crew is known by its *call sign*, and has from 1 to 99 people. **Split** sends some of them off as
a *party*, which is a crew of its own, and **Join** merges two crews that are in the same place.

- Crews are counted in and out only at a portal. Everyone who was counted in is in a crew or was
  counted out. *(Proved.)*
- A crew moves only by its own report. Equipment stays where it was set down until a crew there
  picks it up, a piece at a time. *(Proved.)*
- A passage's two doors are reported together, by a tap on the plan. They also count as open once a
  crew sweeps the passage, goes into or out of it, or says that it went through. Only another tap
  shuts them. *(Proved.)*
- A crew that's inside is highlighted after 30 minutes without saying where it is. Its silence
  cancels nothing.

### Positions and routes

A *position* is a crew's report of where it is. Tap the crew, and then the place or **Still there**.
Its *route* is how it got there, which is either stated or unknown. Its *reach* is how far it can
have gone, at 2 m/s on foot or 12 m/s by vehicle, with a minute's grace. A way is *possible* if it
doesn't double back, is within reach, and uses only doors that were recorded open at some time since
the crew's last position. A crew may enter or leave a section by either end.

- A position is logged without a question only if there's just one possible way, and no way is
  shorter. Otherwise every possible way is offered, and it's called impossible exactly when there's
  none. Every move is questioned if the clock has gone back past the crew's last position.
  *(Proved.)*
- A question also offers the likeliest impossible ways, and shows what each answer would cancel.
  **Still there** needs no question about the way, and nor does a single shortest way.
- A stated route cancels the sweeps of the sections that it starts in, crosses and ends in, and no
  others. *(Proved.)*
- An unknown route cancels every section that the crew had time to get to on the way, through any
  doors, however it doubled back. It cancels every sweep if every way is too far, or the clock has
  gone back past the crew's last position. *(Proved.)*

If a crew may have wandered, first tick **Unsure of their route**. Its next position is then always
asked about, and logging that takes the tick away. A tick belongs to a call sign, and is neither
saved nor shared with other tabs.

### Speed

A crew in a section may be anywhere along it. So while it calls only from inside sections, it's
measured from each of those calls, and from when it was last at a portal or junction. What it has
done since one of those is a *journey*. A report that's confirmed though it's too quick is
*flagged*, or marked as doubtful, in the record.

- Only a count-in, a position or a sweep restarts a crew's clock. **Still there** neither adds to a
  journey nor restarts it. *(Proved.)*
- A journey's stated routes add up. A section that the crew called from counts in full once it
  leaves by the far end, and otherwise as nothing. A way is too far if it takes any journey past the
  crew's reach, at its present pace, with one minute's grace in all. *(Proved.)*
- No split or merger gains anyone time. A party keeps its crew's journeys, and a merged crew has
  those of both. A way that was too far stays so, unless they now have a vehicle's speed.
  *(Proved.)*
- Nor does a split or merger take away distance that people may already have gone. A party that
  leaves a vehicle has its speed up to the split. A merged crew's unknown route, and the doors that
  it may have used, count from the older of the two positions. *(Proved.)*

### Sweeps

A sweep *begins* at the sweeper's last position outside that section, which may be its count-in or
the end of another sweep. A party inherits its crew's. A crew that merged at a portal or junction
counts from the newer of the two, and one that merged in a section from the older. There are three
doubts that a sweep can raise, and one question gives them all:

- It's *too quick* if there wasn't time to walk the section's length, whatever the crew drives. From
  inside the section, it's also too quick if that length takes a journey past the crew's reach. The
  length counts twice for that if the crew finishes at the end that it came in by. *(Proved.)*
- It was *followed* if another crew's position, logged after it began, used the section or might
  have. That goes by the order of the log, and includes a crew that has since merged or left. The
  latest such crew is named. Another crew's sweep doesn't count. *(Proved.)*
- It's also doubtful if its section is part of a tube that's open to traffic. *(Proved.)*

A section is *occupied* if another crew or any equipment is recorded in it. The board then asks
about that in place of the three doubts.

- Only a sweep of a section clears it, and no sweep holds while it's occupied or has traffic. Any
  other holds if it raised no doubt, or you *confirmed* it. Nothing ends a sweep but a position,
  traffic, or the unconfirmed sweep that's described below. *(Proved.)*
- A merger in a section doesn't hide that one crew followed the other, whichever joined which, so
  the question may name the sweeper's own call sign. A position that they gave together before a
  split doesn't count, if neither has called since. *(Proved.)*
- A sweep that was too quick or followed is flagged in the record.

**"Log the walk, without clearance" has two meanings.** Either way the crew moves to the section's
end, and the section isn't clear. They differ in what happens later, above all if an entry is
*struck out*, or taken back as a mistake.

- **If the sweep was followed, it logs a position,** by way of that section and no other. That never
  clears the section, whatever is struck out, and it counts as following anyone else who's sweeping
  it. *(Proved.)*
- **If the section is occupied, it logs an *unconfirmed* sweep,** which follows nobody. If strikes
  later leave the section unoccupied, that holds exactly when it raises none of the three doubts.
  Otherwise the section needs sweeping, even if an earlier sweep would have held. No other sweep is
  logged as unconfirmed, and no strike changes which ones are. *(Proved.)*

If an unconfirmed sweep ends an earlier one, the section is listed as entered by the sweeper. It's
only tested that the button logs the right one of the two, that any other doubtful sweep is logged
only once it's confirmed, and that no strike raises a doubt about a sweep that had none.

### Traffic and alarms

**Hand back** opens a tube to traffic, and **Close again** takes it back once you confirm that
traffic has stopped. A hand-back first lists the tube's nine sweeps with their flags, and every crew
on site. A report *intrudes* on an open tube if it's a position that used any of its nine sections
or might have, a sweep of one, or a passage's doors being opened.

- A tube is handed back only while it's Clear, and in somebody's name. The sweeps of its own five
  stretches then lapse, and have to be made afresh once it's closed. The passages keep theirs.
  *(Proved.)*
- Traffic counts as a crew that was in those five stretches until the closing, so a sweep that began
  earlier was followed. *(Proved.)*
- Just the reports that intrude raise a tube's *alarm*, and no report but its closing ends that. An
  open tube with no alarm has nobody and nothing recorded in it, and every door shut. *(Proved.)*
- A report that would intrude is questioned first, with each answer that would do so marked. **Still
  there** at a junction uses no section, so it isn't.
- The alarm is on both screens of every tab, even during practice. It names each crew or passage
  with the time that it first intruded. An unknown route reads "may have", and a second time is
  given if that crew later certainly intrudes. A later crew with the same call sign is named
  separately.

### Striking out a mistake

**Strike out** takes back the last entry that stands. **Strike out their last entry** takes back the
chosen crew's, even if others have called since. Both ask first. A merger is the entry of the crew
that joins, a split is that of the crew that sends the party, and a report of doors is no crew's.

- The board is then as if that entry had never been logged, so sweeps can come back and alarms can
  end. The entry stays in the record with the time of striking, and no other is erased, struck out
  or retimed. *(Proved.)*
- A crew's strike never takes the entry of an earlier crew with its call sign. It goes ahead exactly
  when every other entry still fits the board without that one. *(Proved.)*
- If it's refused, the board names the entry that depends on it. That may be a call from a party
  that it sent off, a pick-up of what it set down, or a hand-back that rests on its sweep.
- Later entries are judged afresh, so their effects and flags may change. A hand-back keeps its list
  of sweeps as it was confirmed. Striking one out warns that it's only right if no traffic went in.
- An alarm stays in the record if what raised it is struck out. If a later report intruded too, the
  alarm stands from that one. Striking out a closing brings its alarm back.
- Striking out an unknown route ticks its crew as unsure, in the tab that struck it.

### The record, and a new night

The **Record** tab has every entry with its effects, each hand-back with its sweeps, each closing,
and each alarm's start and end. A struck-out route is told from the first portal or junction that it
passed. Print the record, and then press **Start a new night**, which also downloads the log.

- Only a new night erases entries, and it starts only if no crew, equipment or alarm is left.
  *(Proved.)*
- The page never calls for one without a confirmation. That rests on Stet's experimental model of
  pages, and doesn't cover replacing a log that can't be read. *(Proved.)*
- A new night begins with both tubes closed, and its confirmation says so if one is open.
- The board warns of an old log 14 hours after its first entry, unless both tubes are open.

### Saving, and several tabs

The log is saved in this browser, and shared by its tabs. If a save fails, the board says so, and
the browser asks before the tab is closed. If another tab then saves anything, the first is *out of
date*. A tab that was frozen, and missed a save, catches up within a second.

- A tab that's out of date shows neither tube Clear, on the board or in the record, and says why. It
  still takes calls, but never saves them over the other's. It can't hand a tube back, strike out a
  crew's entry or start a new night. It shows the saved log's alarms and open tubes beside its own.
- A question about a report, a hand-back or a crew's strike is withdrawn if another tab changes the
  log. The last two are also withdrawn if the tab falls out of date.
- The other confirmations stay open. **Strike out** then does nothing unless its entry is still the
  last, and a new night doesn't start if another tube has been handed back.
- A saved log is checked as it's opened. If it can't be read, the board starts empty, with a
  warning, and the next log begins with a remark that says so.
- A night that an older page saved is judged by today's rules, but keeps every sweep that holds,
  even an unconfirmed one that a strike had made hold. Its sweeps that were logged past an occupant,
  and still have one, become unconfirmed.
- Opening such a night loses no entry, and changes nothing else in one. *(Proved.)*

### Practice

A practice night has its own log, clock, ticks and alarms, and is never saved. You can log its calls
yourself, in any name for the hand-backs. A wrong tap, or striking out a scripted call, leaves the
script. The slider and **Log it for me** go back to it, with nobody ticked. Its clock runs on from
the last entry that stands.

## Limits

**Calls and speed**

- The board knows only what it's told, so have crews call as they go in. The tunnel's layout is
  fixed.
- After an unknown route into a section, a crew and its parties have no journeys until they're next
  at a portal or junction, or merge with a crew that has some. Until then they can sweep the
  section, or cross the tunnel a section at a time, in no time and with no question.
- Equipment is only a name, so picking up a van changes no pace. Press **Now has a vehicle** too.
  That counts from the crew's last position, so pressing it late lets a long jump go unquestioned.
- The board uses the device's clock. If that's set back by less than a crew's silence, an unknown
  route can cancel too little. If it's set forward, an impossible jump can go unquestioned.

**Mistakes**

- While a wrong tap has a passage's doors open, you can't log that someone really opened them.
  Striking out the wrong tap then shows them shut.
- If a report of doors, or another crew's joining, depends on a wrong tap, you may have to strike
  out good entries to get back to it.
- Striking out a split doesn't pass the party's tick to the crew that it came from.

**Traffic**

- The board knows of traffic only from a hand-back, and a new night forgets it. A crew that then
  goes into that tube gets no question and no alarm.
- A tube can be handed back while a crew is ticked as unsure, and the confirmation doesn't show the
  tick. It can also be handed back on yesterday's sweeps, with only the warning of an old log.
- An alarm doesn't name a party that splits off inside an open tube until that party calls.
- A crew that calls from deep inside just after a closing raises no question or alarm, though it
  must have walked in traffic.
- **Close again** stays open while another tab closes the tube and hands it back again. Confirming
  it then closes the tube under the new traffic, and ends any alarm.

**Saving**

- Two tabs that save within milliseconds can lose an entry, and no tab sees another's unsaved ones.
  So one tab can show a tube Clear while another has a crew in it.
- The warning of a failed save can be scrolled out of sight, and nothing is saved until the next
  entry.
- A tab that's out of date goes by its own entries for its signals, questions and record.
- Clearing the site's data empties the board, alarms and all, with no warning. A log that can't be
  read loses its alarms too.
- An older version of the page may fail to read the log, or forget which sweeps were unconfirmed, so
  reload every tab after an upgrade.
- A new night erases the log even if the browser blocked its download.

**The record**

- Its first page doesn't flag a doubtful sweep until there's a hand-back. Look in the radio log.
- It can't tell apart the hour that repeats when summer time ends, and nor can the downloaded log.

## For programmers

    stet prove --thorough && stet test --thorough --scripts

The code is in `site/src`. `rules/` has plain functions and their claims, and `rules/promises.stet`
says what each report does to the board. `logbook.stet` saves the log, `desk.stet` takes the calls,
`premises.stet` says when a dialog has gone stale, and `views/` draws the page. A file's tests are
beside it, and the page tests share `steps.tests`.

| Subject | Its rules, in `rules/` | Its page tests, in `views/` |
|-|-|-|
| Whether a tube is Clear | reopening | status |
| Crews, equipment and doors | crews, board | crew_list, pad |
| Positions and routes | ways, routes | way_question, question, ticks |
| Speed | crews, journeys | speed_question |
| Sweeps | sweep_checks | quick_sweep, followed_sweep, unconfirmed_sweep, walk_without_clearance |
| Traffic and alarms | traffic, board | hand_back, intrusion_question, alarms |
| Striking out | night | latest, crew_strike |
| The record, and a new night | record, night | record, new_night |
| Saving, and several tabs | upgrade | ../logbook, ../premises, ../app, unconfirmed_sweep |
| Practice | practice | radio |

The plain models are in `rules/`: ways and speed in `ways.tests`, who followed a sweeper in
`visits.tests`, strikes and older nights in `striking.tests`, and real walks in `wandering.tests`.

The signals and alarms stay in sight as the board scrolls. On a screen wider than 1,180 pixels, so
does the top of **Preventing reopening**. On a phone, the plan turns upright, below the crew list.

Of Stet's parts, the page uses the look, icons, dialog, toasts, tabs, tooltips, combobox and
data_table. It leaves out zoomable, because a tap on the plan has to mean a report, and undo,
because mistakes have to stay in the record. It has no menus, panes or shortcuts, so that every
report is a button in plain sight.
