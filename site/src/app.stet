import icons { Icon }
import widgets/toasts
import widgets/tooltips
import ./desk
import ./logbook
import ./rules/tunnel
import ./views/board_screen { BoardScreen }
import ./views/question { QuestionDialog }
import ./wording

// The board is used at night, so it's always dark.
view Page() {
  <div class="page dark">
    <header>
      <Icon name={icons.mountain_snow}/>
      <hgroup>
        <h1>"Tunnel Clearance Board"</h1>
        <p>"{tunnel.name}, night closure"</p>
      </hgroup>
      <time class="clock">{wording.clock(logbook.now)}</time>
    </header>
    <main><BoardScreen/></main>
    if desk.question is some(asked) { <QuestionDialog asked={asked}/> }
    <tooltips.Tooltips/>
    <toasts.ToastList/>
  </div>
}
