import icons { Icon }
import widgets/dialog
import widgets/tabs
import widgets/toasts
import widgets/tooltips
import ./desk
import ./logbook
import ./rules/night { Night }
import ./rules/tunnel { Tube }
import ./views/board_screen { BoardScreen }
import ./views/hand_back { HandBackDialog }
import ./views/question { QuestionDialog }
import ./views/record { RecordScreen }
import ./wording

claim before logbook.start_new_night() { dialog.confirm returned true }
claim before Night.start_over(_) { dialog.confirm returned true }

const longest_closure = 14h

table Screen | label: Str {
  board      | "Board"
  record     | "Record"
}

var screen = Screen.board

// The board is used at night, so it's always dark.
view Page() {
  <div class="page dark">
    <header>
      <Icon name={icons.mountain_snow}/>
      <hgroup>
        <h1>"Tunnel Clearance Board"</h1>
        <p>"{tunnel.name}, night closure"</p>
      </hgroup>
      <PracticeSwitch/>
      <tabs.Tabs
        id="screens"
        aria-label="Screens"
        items={Screen.all}
        selected={@screen}
        on.select={@screen = value}
      >
        view label(choice) { {choice.label} }
      </tabs.Tabs>
      <time class="clock">{wording.clock(logbook.now)}</time>
    </header>
    <StorageWarnings/>
    <OldLogWarning/>
    <main>
      <tabs.Panel id="screens">
        match @screen {
          :board => <BoardScreen/>
          :record => <RecordScreen/>
        }
      </tabs.Panel>
    </main>
    if desk.question is some(pending) { <QuestionDialog pending={pending}/> }
    <HandBackDialog/>
    <dialog.ConfirmDialog/>
    <tooltips.Tooltips/>
    <toasts.ToastList/>
  </div>
}

view PracticeSwitch() {
  if logbook.rehearsal is none {
    <button
      class="small"
      on.click={
        desk.begin_practice()
        @screen = :board
      }
    >
      "Practice"
    </button>
  } else {
    <button class="small" on.click={desk.end_practice()}>"Leave practice"</button>
  }
}

view StorageWarnings() {
  if logbook.is_unreadable {
    <p class="alert danger" role="alert">
      "The saved log can't be read, so the board is starting empty. Call every crew, and ask where its people and equipment are. Find out whether either tube is open to traffic, since any alarm is lost too."
    </p>
  }
  if logbook.is_out_of_date {
    <p class="alert danger" role="alert">
      "This tab is out of date. Its latest entries couldn't be saved, and another tab has since saved changes that it lacks. Print its record, and then log what's missing in a new tab."
      open = logbook.saved_traffic.open_tubes()
      if not open.is_empty() { " The saved log has {wording.tubes(open)} open to traffic." }
    </p>
  } else if logbook.has_save_failed {
    <p class="alert danger" role="alert">
      "The latest entries couldn't be saved in this browser. Keep this tab open, and print the record."
    </p>
  }
}

view OldLogWarning() {
  first = logbook.tonight.entries.first() else return
  is_over = Tube.all.all(tube => logbook.state.traffic.runs_in(tube))

  if logbook.now - first.at > longest_closure and not is_over {
    <p class="alert warning">
      "This log began on {wording.dated(first.at)}. If traffic has run since, its sweeps mean nothing: start a new night from the Record tab."
    </p>
  }
}
