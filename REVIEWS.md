# Reviews

## 2027-01-08, at a42303b

I used the built page in Chromium. I tried strikes behind other crews' calls, mergers, doors and
hand-backs, and in practice; two tabs; full, damaged and cleared storage; a killed browser; a clock
set back; odd names and head counts; a held key; the printed record; and eight crews on a laptop and
a phone. In 8,400 random presses, no tube was Clear with anyone inside, the head count added up, no
strike touched another entry, and a new tab showed the same board. A call takes 0.1 s after one crew
has called 300 times from inside sections, and 6 s after an unlikely 1,500.

Each case begins at 09:00 with both tubes Clear, and Alpha counted in on foot at the west portal.

### Bug: a strike makes a doubtful sweep hold that nobody confirmed, and the tube shows Clear

1. Bravo, by vehicle, and Charlie are counted in at the west portal. Alpha is in N1 at 09:01.
2. Bravo drives into N1 behind Alpha at 09:05, and is back at the west portal at 09:06.
3. At 09:07 Charlie is tapped in N1 by mistake.
4. At 09:09 Alpha reports **N1 westbound**. The board says only "N1 can't be cleared. Still recorded
   there: Charlie." Answer **Log the walk, without clearance**.
5. Choose Charlie, and **Strike out their last entry**.

**Right:** N1 still needs sweeping, unless Alpha is asked about Bravo and confirms the sweep. The
board should be as if step 3 had never been logged. Without step 3 it asks "Did Alpha really walk
all of N1 after 09:06?", and the same answer leaves the north tube Not clear. README.md lets such a
sweep hold "if it's confirmed", or if it failed "only because of the struck entry", and neither is
so. The owner's ticket in b7b0dbe says "No sweep holds unquestioned if another crew was reported in
its section, or might have been there, after it began."

**Seen:** N1 holds, and the north tube is **Clear**, also after a reload, and can be handed back.
Nobody is ever asked about Bravo. The sweep is flagged in the record and the hand-back's list, just
as if Alpha had confirmed it.

The same happens with the other two doubts, again with Charlie tapped in N1 and then struck out:

- **Too quick.** Alpha is in N1 and reports N1 westbound, all at 09:00. The north tube ends Clear.
- **Begun in traffic.** The north tube is open from 09:00 to 09:20. Alpha, silent since 09:00,
  reports N1 eastbound at 09:22. N1 ends up holding.

### For the owner to decide

Each of these was seen. They follow README.md, or a fair reading of it, but could hurt.

1. **A sweep back to the end that the crew came in by is timed for one length, not two.** Alpha is
   in N1 at 09:01, and "N1 westbound" is tapped at 09:03, in place of "N1 eastbound" beside it. That
   would be 960 m on foot in three minutes. There's no question or flag, and the north tube shows
   Clear while Alpha is really at P1 north.
2. **After an unknown route into a section, speed goes unchecked.** Alpha is in N1 by an unknown
   route. In that same minute it can clear N1, which makes the north tube Clear, or call from N2 to
   N5 and the east portal. There's no question or flag.
3. **A strike doesn't bring back "Unsure of their route".** At 09:20 Alpha, unsure, is tapped in N2
   by mistake, which cancels 11 sweeps. That's struck out, and N1 is tapped. It's logged without a
   question, only N1 is canceled, and the south tube is Clear.
4. **A new night forgets that a tube has traffic.** Its confirmation says so, but a crew that's then
   tapped in that tube gets no question and no alarm.
5. **A real opening of doors can't be logged while a wrong tap has them open.** Alpha is wrongly
   tapped in P1. If Bravo now opens P1, a tap on the door would log it as shut. Striking out Alpha's
   entry then shows the doors shut and both tubes Clear, and its question doesn't mention them.
6. **Some wrong taps still can't be reached.** Alpha is wrongly tapped in P1, its doors are tapped
   shut, and Bravo calls. Alpha's strike is refused with "Strike that out first", but doors are no
   crew's entry, so Bravo's call has to go too. It's the same once a crew has joined Alpha.
7. **"Log the walk, without clearance" means two things.** If the section is occupied, it logs a
   sweep, which counts against no other sweeper: Alpha is in N1 at 09:01, Bravo walks N1 past it at
   09:05, and Alpha's sweep at 09:07 holds unasked. If a crew went in behind, it logs a position,
   which still clears nothing once that crew's entry is struck out. README.md tells each of these
   the other way, as if there were just one kind.
8. **Speed depends on the clock, and on when a vehicle is reported.** A clock set back 19 minutes in
   a silence of 20 makes an unknown route cancel 2 sweeps in place of 8. **Now has a vehicle**
   counts from the last position, so pressing it at 09:03 lets Alpha be at P4 north, unasked.
9. **Entries can go missing without a word.** Two tabs that logged at the same instant kept 10 of 20
   calls. While one tab can't save "Alpha in N1", another shows the north tube Clear. Clearing the
   site's data empties an open board, alarm and all, with no warning.
10. **Yesterday's sweeps can be handed back on.** A day later both tubes still show Clear, under a
    warning, and a hand-back goes through.

## 2027-01-08, a second look, at 25e4483

No code has changed since the review above, so its bug and gaps stand, and aren't repeated here.

I used the built page in Chromium. I tried mergers in a section, each way round; "Unsure of their
route" with practice and hand-backs; calls just after a closing; questions left open while another
tab logs; blocked storage, and saves that fail and then recover; the Back button; a new night's
download; the night that summer time ends; double clicks on **Strike out**, and double taps; the
equipment list and editing a name; the practice slider; and short windows. With 12 crews and 2,000
entries, a call takes 0.1 s and the record opens in 0.8 s. It prints as 68 pages.

Each case begins at 09:00 with both tubes Clear, and Alpha's four people counted in on foot at the
west portal.

### Bug 1: joining the crew that went in behind a sweeper drops the question, and the tube shows Clear

1. Alpha is in N1 at 09:01, and two of its people split off there as Bravo.
2. Alpha is back at the west portal at 09:03, and goes into N1 again, behind Bravo, at 09:05.
3. At 09:06, choose Bravo and press **Join Alpha**.
4. At 09:09 Alpha reports **N1 westbound**.

**Right:** the board asks whether all of N1 was walked after 09:05. The merged crew's sweep counts
from the older start, which is Bravo's, and Alpha went in after that. README.md says that the
question "includes the crew that a party split from, and one that has since merged or been counted
out, even if the sweeper now has its call sign". If step 3 is Alpha pressing **Join Bravo**, the
same people have made the same moves, and the board does ask.

**Seen:** there's no question. N1 holds, and the north tube is **Clear**, also after a reload. It
can be handed back, and the sweep has no flag in the record or the hand-back's list.

The same slip can put the wrong time in the question. Alpha is in N1 at 09:01, and a second crew,
Bravo, follows it in at 09:20. Alpha joins Bravo, which sweeps N1 at 09:22. The board asks "Did Bravo
really walk all of N1 after **09:01**?", which they can truthfully confirm. It should say 09:20, as
it does if Bravo joins Alpha.

The owner's ticket in b7b0dbe says "under any other call sign", which could be read to allow both.
But it also says "No sweep holds unquestioned if another crew was reported in its section, or might
have been there, after it began."

### Bug 2: a look at Practice unticks a real crew's "Unsure of their route"

1. At 09:20, tick **Unsure of their route** for Alpha.
2. Press **Practice**, and then **Leave practice**.
3. Choose Alpha, and tap N1.

**Right:** the board asks, and "Route unknown" cancels ten sweeps, S1 to S3 among them. That's what
it offers without step 2. README.md says "The tick stays with that crew until its position is
logged". Its only exceptions are saving and other tabs.

**Seen:** the tick has gone, without a word. N1 is logged with no question, and only N1 is canceled.
The south tube is **Clear**, and can be handed back.

### For the owner to decide

Each of these was seen. The numbers go on from the list above.

11. **A crew that must have walked in live traffic leaves no trace, if it calls after the closing.**
    The north tube is open from 09:05 to 09:20. Just after the closing, still at 09:20, Alpha is
    tapped in N3, which is 980 m in. It's logged with no question or flag, and the record has no
    alarm. Either the report is wrong, or Alpha was in the open tube for minutes.
12. **A tube can be handed back while a crew is ticked "Unsure of their route".** Alpha is ticked at
    09:20, and another crew calls before it's placed. Both tubes stay Clear, and both hand-backs go
    through. Neither the crew list nor the confirmation shows the tick.
13. **The warning of a failed save can be out of sight.** On a 1366×768 screen or a phone, scrolled
    down to a crew's reports, it's above the top of the window. The entry reads as logged, and
    nothing on screen says otherwise. Once the storage works again, nothing is saved until the next
    entry, so another tab goes on showing the north tube Clear with Alpha in N1.
14. **The "Close again" question outlasts changes in another tab,** unlike a hand-back's or a
    strike's. It stayed open while another tab closed the north tube, swept it and handed it back.
    Confirming then closed it under the new traffic. It also ends an alarm that was raised meanwhile.
15. **A new night erases the log even if its copy wasn't downloaded.** With downloads blocked, the
    board says "A copy of the log is downloaded", clears the night, and offers no way back.
16. **The record's summary doesn't flag a doubtful sweep until there's a hand-back.** Alpha is in N1
    and confirms a sweep of it, all at 09:00. The first page says "North tube: CLEAR" and "N1 Swept
    09:00, Alpha". "Implausibly quick." is only in the radio log, at entry 27.
17. **The record can't tell apart the hour that repeats when summer time ends.** In Zurich on
    31 October 2027, an alarm of 20 minutes reads "from 02:50 to 02:10". So does the downloaded log.
