# Tunnel Clearance Board

A radio operator's board for the night closure of a two-tube Alpine tunnel. You tap in what the
crews report. It works out which sweeps still hold, questions impossible jumps, lists what prevents
reopening, and prints the night's record for the supervisor.

It runs in the browser, with no server, and is written in Stet, whose pages are experimental. The
Grauhorn Tunnel is made up, and this isn't a certified safety system.

    stet run --watch    # serves the page
    stet prove --thorough && stet test --thorough --scripts

## Using it

**Try a practice night** plays 41 radio calls that you can log yourself, step through or wind with a
slider. It leaves the real log alone. On a real night:

1. **Count a crew in** at a portal.
2. When a crew calls, tap it, and then the section, junction or portal that it names. If there's
   more than one way there, or none, the board asks, and shows what each answer would cancel.
3. Log sweeps, equipment, splits and mergers below the plan. Tap a door to open or shut it.
4. **Strike out** takes back the last entry, which stays in the record, crossed out. **Strike out
   their last entry** does that for the chosen crew, even if others have called since.
5. **Hand back** each tube once it's Clear. **Close again** takes it back from traffic.
6. On the **Record** tab, print the record, and then start a new night.

The log is saved in this browser, and shared by its tabs. If a save fails, the board says so, and
the browser asks before the tab is closed or reloaded. That alone changes no verdict.

If another tab then saves anything, the tab with unsaved entries says that it's **out of date**. It
shows neither tube Clear, and gives that as a reason on the board and the record, whose entries no
longer say that a tube became clear. Its own entries stay there to be read and printed, and are
never saved over the other's. It can't hand a tube back or start a new night, though a practice
night works as usual. A tab that was frozen, and missed a save, finds that out within a second.

The signals and any alarm stay in sight as the board scrolls, and names on the plan wrap. On a
screen wider than 1,180 pixels the top of **Preventing reopening** stays too, and a long list
scrolls by itself. On a phone, the crew list is above the plan.

## Limits

- Equipment is only a name, so picking up a van changes no pace. Press **Now has a vehicle** too.
- The board uses the device's clock. "Where the proofs stop" says what happens if that's changed.
- Saves from two tabs within milliseconds can lose an entry, and no tab sees another's unsaved ones.
- The board knows of traffic only from a hand-back. It warns of an old log 14 hours after the first
  entry, unless both tubes are open.
- A tab that's out of date shows the saved log's alarms beside its own, and says which tubes that
  log has open. But its signals, questions and record go by its own entries.
- A log that can't be read loses its alarms too, and the warning says so. An older version of the
  page can't read a log with a hand-back, or forgets which sweeps were unconfirmed, so reload every
  tab after an upgrade.

## The rules that it keeps

These are **proved** of the code in `site/src/rules`, for every call that returns. All but the last
two are about logging a report. Striking one out can also bring a sweep back, or end an alarm.

A *position* is a crew's report of where it is. Its *reach* is how far it can have gone since the
last one. A report is *plain* if the rules find nothing to ask about.

- **Entering a swept section cancels its clearance.** A position cancels the sections that its
  stated route starts in, crosses and ends in, and no others. Only a sweep of a section clears it,
  and does so unless it has traffic, or another crew or equipment is recorded there. No sweep holds
  with a crew or equipment recorded in its section. Nothing else but traffic ends a sweep. The next
  rule has the one exception to these.
- **A sweep of an occupied section stays unconfirmed, whatever is struck out.** Once its section is
  no longer occupied, it holds exactly if it's plain and intrudes on no open tube. Otherwise the
  crew still moves, and the section needs sweeping, even if an earlier sweep would have held. No
  other sweep is logged as unconfirmed, and no strike makes one so.
- **An unknown route cancels every section that it might have used.** That covers any walk within
  the crew's reach, through any doors, however it doubles back. If every way is too far, or the
  clock has gone back past the crew's last position, it cancels every sweep.
- **A crew's reach grows by 2 m/s on foot or 12 m/s by vehicle,** with a minute's grace. Only a
  count-in, a position or a sweep restarts its clock, and no split, merger or vehicle takes away
  distance that its people might already have gone. Its calls add up as "Calls from inside a
  section" says.
- **No split or merger gains anyone time.** A way that was too far for a crew is still too far for
  its people afterwards, unless they now have a vehicle's speed. Their earlier calls still count
  when a sweep is timed.
- **A position is plain only if there's just one possible way there,** and no way is shorter. A way
  is possible if it doesn't double back, isn't too far, and uses only doors that were recorded open
  at some time since the crew's last position. Every possible way is offered, and a position is
  called impossible exactly when there's none. No move is plain if the clock has gone back past the
  crew's last position.
- **A sweep is plain only if its section is otherwise empty, it isn't too quick, and no other crew
  may have gone in after it began.** Going in means a position whose route used the section or might
  have. Another crew's sweep doesn't count, even one that cleared nothing. An occupied section is
  given as the only reason. Otherwise every reason is given, with the latest crew that went in. A
  walk without clearance that's logged because of that crew uses the section and no other.
- **A sweep is too quick unless there was time to get to its far end and walk it,** on each of the
  crew's journeys. That's there and back if it finishes at the end that the journey came in by.
- **No merger in a section hides that one crew went in behind the other.** Every position that
  counted against either crew's sweep counts against the merged crew's, whichever joined the other.
  The exception is one that they gave together before a split, if neither has called since.
- **Splits and mergers keep the exact head count.** Everyone who was counted in is in a crew or was
  counted out, and a crew can only be counted in or out at a portal.
- **A tube is never clear with people or equipment recorded inside.** It's clear exactly when it and
  the passages are empty and swept, and their doors are shut. The list of what prevents reopening
  has every such obstacle but an open tube's own sweeps, and nothing else.
- **A tube is handed back only while it's clear, and never on a sweep logged before its traffic
  stopped.** It also needs a name, and nothing more. None of its own five sweeps holds while it's
  open, or once it's closed, until that section is swept again. The other sweeps are untouched. A
  sweep that began before the closing isn't plain, but holds if it's logged anyway.
- **An alarm is raised by just the reports that intrude on an open tube, and no report but the
  tube's closing ends it.** An open tube with no alarm has no crew or equipment recorded in it, and
  every door shut. An unknown route raises the alarm if the crew had time to get to any part of the
  tube on the way.
- **Doors change only by their own report, or open when a crew uses them.** That's on a sweep of
  their passage, a stated route through it, or a move into or out of it.
- **Nothing drops off the board.** A crew moves only by its own position or sweep, and equipment
  stays until a crew in the same place picks it up, a piece at a time. Every report that fits the
  board is accepted, however doubtful, and any other changes nothing.
- **The board follows from the entries that aren't struck out,** taken in order. Striking out the
  last of those takes the board back to just before it. The record has every entry. Only a new night
  erases any, and that starts only if no crew, equipment or alarm is left.
- **Striking out an entry never erases, strikes out or retimes another.** A crew's strike takes its
  own last call, and never that of an earlier crew with its call sign. It goes ahead exactly when
  every other entry still fits the board without that one. The board is then worked out again from
  the rest, so a later entry may have a different effect than it had.

It's also proved that the page never calls for a new night without a confirmation. That rests on
Stet's experimental model of pages, and doesn't cover code that writes to the storage directly, as
the page does to replace a log that it can't read.

### Where the proofs stop

- **That a doubtful sweep holds only if it was confirmed** is proved just of one whose section was
  occupied. That the page logs any other doubtful sweep only once it's confirmed, and that no strike
  makes a plain sweep doubtful, are only tested.
- "Too far" and "too quick" mean just the checks in "Calls from inside a section", which **miss some
  impossible speeds**. A crew that came into a section by an unknown route can sweep it, or cross
  the tunnel, in no time.
- They believe the reports, the clock, the two top speeds and the tunnel's lengths. If the clock is
  set back by less than a crew's silence, that goes unnoticed, and its unknown route can cancel too
  little. If it's set forward, an impossible jump can go unquestioned.
- They stop at the page. That it passes the rules the right crew and time, asks when they say so,
  and draws or prints their answers is **only tested**. Page tests read those back, and one logs the
  whole practice night by hand.
- All that's said of **Unsure of their route** is **only tested**, strikes and practice included. So
  is working out which sweeps were unconfirmed in a night that an older page saved, though it's
  proved that this loses no entry and changes nothing else in one.
- Also **only tested** are that a single shortest way is logged without a question, which impossible
  ways are offered and the reasons shown for them, each entry's effects and flags in the record,
  saving, and all that's said above of several tabs. So are whom an alarm names, which sweeps a
  hand-back lists, the record's list of alarms, and which later entry a refused strike names. That a
  reload or another tab shows the same board after a strike rests on saving, so it's tested too.
- A saved log is **checked as it's opened**. If it doesn't replay, the board starts empty, with a
  warning, and the log that replaces it begins with a remark that says so.

In case a rule and its claim share a mistake, the ways between every two places are compared with a
plain model. So are the speed checks, and who went in behind a sweeper, on generated nights. In two
more tests crews really wander about, in one of them also driving, splitting and merging, and no
sweep may hold where they trod. In a third, an open tube's alarm has to stand once they've been in.
A crew's strike is compared with logging the night again without that entry, and with a model of
which sweeps were confirmed.

## Striking out a crew's last entry

It takes back the latest entry still standing that the crew called in: its count-in, a position, a
sweep, a vehicle, equipment set down or picked up, or a party sent off. The calls of an earlier crew
with its call sign aren't its own, and a party that hasn't called yet has nothing to strike out.

It asks first, quoting the entry with its time. If the log changes in another tab meanwhile, the
question is withdrawn, nothing is struck out, and the board says so.

The board is then as if that entry had never been logged. The entry stays in its place in the
record, crossed out, with the time of striking. No other is erased, struck out or retimed. The board
is the same after a reload and in every tab, unless it says that the save failed.

A sweep that was logged without clearance, because its section was occupied, then holds only if the
board would have had nothing to ask about it. Otherwise the crew still moves, its entry says why it
cleared nothing, and the section needs sweeping, even if an earlier sweep would have held. A
confirmed sweep stays confirmed.

Where the ticket was silent:

- **An entry that a later one depends on isn't struck out,** since the later one could neither stand
  nor be taken back. The board names it. That can happen once a party that was sent off has called,
  another crew has joined this one or picked up what it set down, doors that it opened have been
  reported shut, or a tube has been handed back that wouldn't have been Clear.
- Later entries are judged afresh, so their effects and flags in the record may change. A hand-back
  keeps its list of sweeps and flags as it was confirmed.
- A sweep of a passage while either tube is open is always asked about, so one that was logged
  without clearance never holds.
- A sweep that was logged without clearance is still a sweep, so it counts against no other sweeper.
  If it ends an earlier sweep, the section is listed as entered by its crew.
- A night that an older page saved keeps every sweep that holds, with its flags, even one that a
  strike had made hold unconfirmed. Its sweeps that were logged past an occupant, and still have
  one, are unconfirmed like any others.
- An alarm stays in the record when what raised it is struck out, and ends then unless its tube was
  already closed. If a later report intruded too, the alarm stands from that report, and the record
  lists both.
- Joining a crew is the call of the crew that joins, and a report of doors is no crew's.
- A tab that's out of date can't use the button, since it may lack the crew's last entry.
- A practice night's clock runs on from the last entry that stands. Striking out a scripted call
  from behind others leaves the script, and **Log it for me** goes back to that call.

## Handing a tube back

Each tube is handed back on its own, only while it's Clear, and in somebody's name. The confirmation
lists its nine sweeps with their flags, and every crew on site. Nothing is handed back if the log
changes meanwhile, or the tab is out of date. The tube is then **Open to traffic**, and not Clear.

- **Traffic ends sweeps.** Those of the tube's own five sections lapse, and sweeping one clears
  nothing until it's closed again. Only then are they listed as preventing reopening. Passages keep
  their sweeps.
- **A report intrudes** on an open tube if it's a position that used any of its nine sections or
  might have, a sweep of one, or a passage's doors opened. It's always questioned first, with each
  answer that would intrude marked. It's never refused, and has its usual effects.
- **The alarm** names each crew or passage that intruded, with the time that it first did. It's on
  both screens of every tab, even during practice. Only closing the tube, or striking out what
  raised it, ends it, and a new night can't start until then.
- **An open tube can be closed** at any time, once it's confirmed that traffic has stopped. Traffic
  then counts as another crew that was in its five sections until the closing. So a sweep that began
  earlier is questioned and flagged, as the next section says.
- **The record** lists each hand-back with the sweeps that it rested on, each closing, and each
  alarm's start and end. Striking out a hand-back warns that it's only right if no traffic went in.
- A new night begins with both tubes closed, as does one that was saved before tubes could be open.
  Its confirmation says so if one is open, and lapses if another tab then hands one back.

Where the ticket was silent:

- An unknown route reads "may have", even if it ends inside the tube. If that crew later certainly
  intrudes, the alarm gives both times. A later crew with the same call sign is named separately.
- **Still there** at a junction uses no section, so it isn't questioned. The alarm already stands.
- A hand-back that's struck out stays in the record with its sweeps, and so does an alarm that ended
  that way. Both are saved with their entries. Striking out a closing brings its alarm back.
- If a crew went into a section after the closing, a sweep's question names that crew, as the
  latest, and not traffic.
- A practice night has alarms of its own, which say that they're practice. Any name will do for its
  hand-backs.

## Another crew behind the sweeper

A sweep begins at the sweeper's last position outside that section, which may be a count-in or the
end of a sweep. A party inherits its crew's. A crew that merged at a portal or junction counts from
the newer of the two, and one that merged in a section from the older.

The sweep is questioned if another crew's position, logged after that, used the section or might
have, by the rule for canceling sweeps. That goes by the order of the log, and not by the clock. It
includes the crew that a party split from, and one that has since merged or been counted out, even
if the sweeper now has its call sign. Another crew's sweep doesn't count.

When crews merge in a section, a position that either logged while they were apart, after the
other's sweep began, counts as another crew's too. That's so whichever joined the other, and through
later splits and mergers. So the question may name the sweeper's own call sign.

The question names the latest such crew and its time, and also says if the sweep is too quick. The
question for an occupied section comes first, and takes its place.

- **If it's confirmed,** the sweep holds, and is flagged in the record. A saved night keeps its
  sweeps, and gains the flags.
- **A walk without clearance,** as the answer to this question, is logged as a position at the
  sweep's end, by way of that section. So the section isn't clear, whatever is struck out later, and
  the walk counts against any other crew that's sweeping it.

## Calls from inside a section

A crew in a section may be anywhere along it. So while it calls only from inside sections, it's
measured from each of those calls, and also from its last position at a portal or junction, which
may be a count-in or the end of a sweep. What it has done since one of them is a journey.

- A journey's stated routes add up. A section that the crew called from on the way counts in full
  once it leaves by the far end, and as nothing if it leaves by the end that it came in by.
- A way is too far if it takes a journey past the crew's reach since that began, at its present
  pace, with one minute's grace in all. **Still there** neither adds to a journey nor restarts it,
  even if the crew is unsure of its route.
- If no way is left, the board asks as for any impossible jump. **Route unknown** cancels every
  sweep if every way is too far, and otherwise what the crew could have reached since its last call.
- A sweep from inside a section is questioned if the section's whole length is beyond walking reach
  since a journey began outside it. It's also questioned if that length takes a journey past the
  crew's reach. Those are separate checks, so a crew's time in a vehicle isn't taken off its time
  for walking.
- A sweep that finishes at the end that a journey came in by adds the section's length to that
  journey twice, since the crew has to reach the far end first. If that's beyond its reach, the
  question says that they had to go there and back. The check at walking pace is of one length.
- A party is measured from every call that its crew was measured from, and a merged crew from those
  of both, each one's last call included. That's at its present pace.
- A report that's confirmed though too quick is flagged in the record. A saved night is judged by
  the same rules when it's opened.

**The limit:** a crew that came into its section by an unknown route is measured only from its last
call until it's next at a portal or junction, or merges with a crew that has journeys. So is a party
that splits from it. Until then, calls from one section after another can hide its speed, and a
sweep from inside a section isn't timed.

## Where the brief was silent

- Passages are swept too, and count as part of both tubes. A passage's two doors are reported
  together, and count as open from when a crew uses them until they're reported shut.
- A crew's reach is 2 m/s on foot or 12 m/s by vehicle, since its last position, plus a minute's
  grace. If it's confirmed beyond that by an unknown route, every sweep is canceled.
- A split doesn't say where it happened. So a party that leaves a vehicle on foot has the vehicle's
  speed up to the split, and so does any crew that it joins or that splits from it.
- A merged crew may have strayed as far as either of the two, so an unknown route counts from the
  older position. So does the time in which a door may have been open for it.
- A crew may leave a section by either end, and enter one by either end. Every way that doesn't
  double back counts, even one that goes round to the other end of the crew's own section.
- If just one way is possible and it's the shortest, it's logged without a question. So is **Still
  there**. For a crew that may have wandered, first tick **Unsure of their route**. The tick stays
  with that call sign until its position is logged, but isn't saved or shared with other tabs.
- Striking out a position whose route was unknown, by either button, ticks that crew in the tab that
  struck it, whether or not it was ticked before. Striking out a stated route ticks nobody.
- The real night's ticks outlast a practice night, which has its own, and neither's reach the other.
  The slider and **Log it for me** set the practice night back on its script, with nobody ticked.
- A sweep past a recorded crew or piece of equipment moves the sweeper, and clears nothing.
- The board knows only what it's told, so have crews call as they go in. One that's inside is
  flagged after 30 minutes without a position, but silence cancels nothing.
- A crew has at most 99 people. A new night waits until every crew and piece of equipment has gone.
- The record doesn't say where a struck-out report's crew was, so a route in one starts at the first
  portal or junction that it passed.
- The tunnel's layout is fixed.

## Stet's parts

The page uses the look, icons, dialog, toasts, tabs, tooltips, combobox and data_table. It leaves
out zoomable, because a tap on the plan has to mean a report (on a phone the plan turns upright
instead), and undo, because mistakes have to stay in the record. It has no menus, panes or
shortcuts, so that every report is a button in plain sight.
