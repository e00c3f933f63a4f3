// The practice night's radio, which reads out one call at a time.
import icons { Icon }
import ../desk
import ../logbook
import ../rules/practice { Practice }
import ../rules/practice_calls { calls }

pub view Invitation() {
  <section class="panel" aria-label="Welcome">
    <Icon name={icons.radio_tower}/>
    <div class="call">
      <p class="words">
        "Before traffic returns, someone has to be sure that the tunnel is empty."
      </p>
      <p class="tip">
        "Log what the crews tell you by radio, and the board works out which sweeps still hold."
      </p>
    </div>
    <button class="primary" on.click={desk.begin_practice()}>"Try a practice night"</button>
  </section>
}

pub view Radio(session: Practice) {
  live done = session.calls_logged()

  <section class="panel" aria-label="Practice radio">
    <Icon name={icons.radio_tower}/>
    <div class="call" aria-live="polite">
      if calls.get(@done) is some(call) {
        <p class="words">"“{call.words}”"</p>
        if session.entries_off_script() > 0 {
          <p class="tip warning">
            "That isn't what was called. Strike it out, or explore as you like."
          </p>
        } else {
          <p class="tip">{call.tip}</p>
        }
      } else {
        <p class="words">"The radio falls quiet."</p>
        <p class="tip">"Open the Record tab to see what the supervisor signs."</p>
      }
    </div>
    <div class="progress">
      <small>"{@done} of {calls.size} calls"</small>
      <input
        type="range"
        aria-label="Calls logged"
        min="0"
        max={calls.size}
        value={@done}
        on.input={desk.skip_practice_to(value)}
      />
    </div>
    <button
      class="primary"
      disabled={@done == calls.size}
      on.click={desk.skip_practice_to(@done + 1)}
    >
      "Log it for me"
    </button>
  </section>
}
