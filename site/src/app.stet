import icons { Icon }
import widgets/toasts
import widgets/tooltips
import ./desk
import ./logbook
import ./rules/tunnel
import ./views/crew_list { CrewList }
import ./views/pad { Pad }
import ./views/plan { Plan }
import ./views/question { QuestionDialog }
import ./wording

// The board is used at night, so it's always dark.
view Page() {
  <div class="page dark">
    <header>
      <Icon name={icons.mountain_snow}/>
      <hgroup>
        <h1>"Tunnel Clearance Board"</h1>
        <p>"{tunnel.name}, night closure"</p>
      </hgroup>
      <time class="clock">{wording.clock(logbook.now)}</time>
    </header>
    <main class="board">
      <div class="desk">
        <Plan/>
        <div class="radio"><CrewList/><Pad/></div>
      </div>
    </main>
    if desk.question is some(asked) { <QuestionDialog asked={asked}/> }
    <tooltips.Tooltips/>
    <toasts.ToastList/>
  </div>
}
