// The night's record, laid out as the sheet that the supervisor signs.
import fields
import icons { Icon }
import extra/data_table
import ../logbook
import ../narration
import ../rules/record { Outcome }
import ../rules/sweeps { Clearance }
import ../rules/tunnel { Section, Tube }
import ../wording
import ./alarms { Alarms }
import ./new_night { NewNightButton }
import ./status { Blockers, HeadCounts }
import ./sweep_list { SweepList }

pub view RecordScreen() {
  <div class="alarms"><Alarms/></div>
  <div class="tools">
    <label>
      "Controller"
      <input
        maxlength="60"
        value={logbook.tonight.controller}
        on.input={logbook.name_staff(value, logbook.tonight.supervisor)}
      />
    </label>
    <label>
      "Supervisor"
      <input
        maxlength="60"
        value={logbook.tonight.supervisor}
        on.input={logbook.name_staff(logbook.tonight.controller, value)}
      />
    </label>
    if logbook.rehearsal is none { <NewNightButton/> }
    <button class="primary" on.click={Window.print()}>
      <Icon name={icons.printer}/>
      "Print the record"
    </button>
  </div>
  <article class="paper light">
    <h2>"{tunnel.name}: clearance record"</h2>
    if logbook.rehearsal is not none {
      <p class="danger"><b>"Practice only. This is not a real closure."</b></p>
    }
    <p class="period">
      if logbook.tonight.entries.first() is some(first) { "From {wording.dated(first.at)}. " }
      "As it stood on {wording.dated(logbook.now)}."
    </p>
    <div class="findings">
      for tube in Tube.all {
        is_clear = logbook.is_clear(tube)
        opening = logbook.state.traffic.opening(tube)
        <p class.clear={is_clear} class.open={opening is not none}>
          "{tube.label}: "
          if opening is some(it) {
            <b>"OPEN TO TRAFFIC"</b>
            " since {wording.clock(it.since)}"
          } else {
            <b>
              if is_clear { "CLEAR" } else { "NOT CLEAR" }
            </b>
          }
        </p>
      }
    </div>
    <HeadCounts/>
    <h3 class="caption">"Preventing reopening"</h3>
    <Blockers/>
    <h3 class="caption">"Sweeps"</h3>
    <ul class="sweeps">
      for section in Section.all {
        <li><b>{section.label}</b>" {history(logbook.state.sweeps.clearance(section))}"</li>
      }
    </ul>
    <h3 class="caption">"Traffic"</h3>
    <TrafficHistory/>
    <h3 class="caption">"Radio log"</h3>
    <RadioLog/>
    <div class="signatures">
      <p><b>"Controller"</b>" {logbook.tonight.controller}"</p>
      <p><b>"Responsible supervisor"</b>" {logbook.tonight.supervisor}"</p>
    </div>
  </article>
}

fn history(clearance: Clearance) -> Text {
  match clearance {
    :unswept => "Not swept"
    :holds(mark) => wording.swept(mark)
    :entered(mark) | :in_doubt(mark) => "Canceled {wording.clock(mark.at)}, {mark.crew}"
    :in_traffic => "Open to traffic"
    :lapsed(closed_at) => "Lapsed, traffic until {wording.clock(closed_at)}"
  }
}

view TrafficHistory() {
  live lines = narration.traffic(logbook.tonight, logbook.outcomes)

  <div class="history">
    if @lines.is_empty() { <p>"Neither tube has been handed back."</p> }
    for i, line in @lines key i {
      <p>
        if line.struck_at is some(at) {
          <del>{line.text}</del> " {narration.struck(at)}"
        } else {
          {line.text}
        }
      </p>
      if not line.sweeps.is_empty() { <SweepList sweeps={line.sweeps}/> }
    }
  </div>
}

data LogRow { number: Int, time: Text, report: Text, effect: Text, inside: Int, is_struck: Bool }
pub LogRow is fields.Fields

fn log_row(number: Int, outcome: Outcome) -> LogRow {
  LogRow {
    number,
    time: wording.clock(outcome.entry.at),
    report: narration.report(outcome),
    effect: narration.effects(outcome),
    inside: outcome.people_inside,
    is_struck: outcome.entry.struck_at is not none,
  }
}

// It can't be sorted, searched or paged, so that what's printed is always the whole log, in order.
view RadioLog() {
  live rows = List.filled_by(logbook.outcomes.size, i => log_row(i + 1, logbook.outcomes[i]))
  live columns = [
    data_table.column("number", "No.", sortable: false),
    data_table.column("time", "Time", sortable: false),
    data_table.column("report", "Report", sortable: false, cell_class: "wrap"),
    data_table.column("effect", "Effect", sortable: false, cell_class: "wrap"),
    data_table.column("inside", "Inside", sortable: false),
  ]
  live one_page = data_table.Query { page_size: max(@rows.size, 1) }
  live table = data_table.table(@rows, row => "{row.number}", @columns, @one_page)

  <data_table.Table table={@table} label="Radio log" empty="Nothing has been logged.">
    view cell(row, field) {
      if field == "report" and row.is_struck {
        <del>{row.report}</del>
      } else {
        "{@table.cell_text(row, field)}"
      }
    }
  </data_table.Table>
}
