import icons { Icon }
import widgets/toasts
import ./logbook
import ./rules/tunnel
import ./views/plan { Plan }
import ./wording

// The board is used at night, so it's always dark.
view Page() {
  <div class="page dark">
    <header>
      <Icon name={icons.mountain_snow}/>
      <hgroup>
        <h1>"Tunnel Clearance Board"</h1>
        <p>"{tunnel.name}, night closure"</p>
      </hgroup>
      <time class="clock">{wording.clock(logbook.now)}</time>
    </header>
    <main class="board">
      <div class="desk"><Plan/></div>
    </main>
    <toasts.ToastList/>
  </div>
}
