import ./crew_list { CrewList }
import ./latest { Latest }
import ./pad { Pad }
import ./plan { Plan }
import ./status { Blockers, HeadCounts, Signals }

pub view BoardScreen() {
  <div class="board">
    <div class="verdicts"><Signals/></div>
    <div class="desk">
      <Plan/>
      <Latest/>
      <div class="radio"><CrewList/><Pad/></div>
    </div>
    <div class="reasons">
      <section class="panel" aria-label="Head count"><HeadCounts/></section>
      <section class="panel">
        <h2 class="caption">"Preventing reopening"</h2>
        <Blockers/>
      </section>
    </div>
  </div>
}
