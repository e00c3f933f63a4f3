import ../logbook
import ./alarms { Alarms }
import ./crew_list { CrewList }
import ./latest { Latest }
import ./pad { Pad }
import ./plan { Plan }
import ./radio { Invitation, Radio }
import ./status { Blockers, HeadCounts, Signals }

pub view BoardScreen() {
  if logbook.rehearsal is some(session) {
    <Radio session={session}/>
  } else if logbook.state.roster.counted_in == 0 {
    <Invitation/>
  }
  <div class="board">
    <div class="status-column">
      <div class="verdicts"><Alarms/><Signals/></div>
      <div class="reasons">
        <section class="panel" aria-label="Head count"><HeadCounts/></section>
        <section class="panel">
          <h2 class="caption">"Preventing reopening"</h2>
          <Blockers/>
        </section>
      </div>
    </div>
    <div class="desk">
      <div class="crews"><CrewList/></div>
      <div class="tunnel"><Plan/><Latest/></div>
      <Pad/>
    </div>
  </div>
}
