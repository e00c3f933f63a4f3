// Asks about a doubtful report, and shows what each answer would cost before it's given.
import widgets/dialog
import ../desk { Pending, Question }
import ../logbook
import ../rules/reports { Report }
import ../rules/routes { Route }
import ../rules/sweep_checks { Rush }
import ../rules/tunnel { Place, Section, Tube }
import ../rules/ways { Way }
import ../wording
import ./report_button { ReportButton }
import ./sketch { Sketch }

const ways_shown_at_first = 3

pub view QuestionDialog(pending: Pending) {
  <dialog.AlertDialog class="question" aria-labelledby="doubt" on.close={desk.drop_question()}>
    match pending {
      :call(asked) => <CallQuestion asked={asked}/>
      :doors(passage, heard_at) => {
        <h2 id="doubt" class="warning">"Have the doors of {passage.label} really been opened?"</h2>
        <TrafficWarning answers={[:doors(passage, true)]} heard_at={heard_at}/>
        <Reply report={:doors(passage, true)} heard_at={heard_at}>
          "They confirm it: log the doors as open"
        </Reply>
      }
    }
    <footer>
      <ReportButton autofocus on.press={desk.drop_question()}>"Don't log it"</ReportButton>
    </footer>
  </dialog.AlertDialog>
}

view CallQuestion(asked: Question) {
  match asked.doubt {
    :which_way(to, offered) => {
      <h2 id="doubt">"Which way did {asked.name} go?"</h2>
      <Answers asked={asked} to={to} offered={offered}/>
    }
    :impossible_jump(to, offered) => {
      <h2 id="doubt" class="warning">"Is {asked.name} really {wording.whereabouts(to)}?"</h2>
      <Answers asked={asked} to={to} offered={offered}>
        " The board can't see how they got there. Ask them to say again, and if it's right, which way they went."
      </Answers>
    }
    :way_into_traffic(to, way) => {
      <h2 id="doubt" class="warning">"Is {asked.name} really {wording.whereabouts(to)}?"</h2>
      <Answers asked={asked} to={to} offered={[way]}/>
    }
    :doubtful_sweep(section, finish, found) => {
      sweep = Report.sweep(asked.name, section, finish)
      after = found.visitor.map(mark => " after {wording.clock(mark.at)}") else ""
      <h2 id="doubt" class="warning">
        "Did {asked.name} really walk all of {section.label}{after}?"
      </h2>
      <TrafficWarning answers={[sweep]} heard_at={asked.heard_at}/>
      <p>
        if found.rush is some(rush) {
          <TooQuick asked={asked} section={section} rush={rush}/>
        }
        if found.visitor is some(mark) {
          " {wording.visit(mark, section)}, after {asked.name}'s sweep began. "
          "Ask whether the whole section was walked after that."
        }
        if found.is_in_traffic { " A sweep in traffic clears nothing." }
      </p>
      <Reply report={sweep} heard_at={asked.heard_at}>"They confirm it: log the sweep"</Reply>
      if found.visitor is not none {
        route = sweep_checks.walk_through(asked.crew.place, section, finish)
        <Reply report={:position(asked.name, :at(finish), route)} heard_at={asked.heard_at}>
          "Log the walk, without clearance"
        </Reply>
      }
    }
    :occupied_sweep(section, finish, occupants) => {
      sweep = Report.sweep(asked.name, section, finish)
      <h2 id="doubt" class="warning">"{section.label} can't be cleared"</h2>
      <TrafficWarning answers={[sweep]} heard_at={asked.heard_at}/>
      <p>"Still recorded there: {occupants.join(", ")}. Ask {asked.name} what they saw."</p>
      <Reply report={sweep} heard_at={asked.heard_at}>"Log the walk, without clearance"</Reply>
    }
  }
}

view TrafficWarning(answers: [Report], heard_at: Moment) {
  live intruded = answers.flat_map(report => logbook.state.tubes_intruded(report, heard_at))
  live tubes = Tube.all.filter(tube => @intruded.has(tube))

  if not @tubes.is_empty() {
    <p class="danger">
      <b>{wording.traffic(@tubes)}</b>" An answer that intrudes raises the alarm."
    </p>
  }
}

view Reply(report: Report, heard_at: Moment, children: view()) {
  <ReportButton class="reply" on.press={desk.answer(report)}>
    children()
    <IntrusionMark report={report} heard_at={heard_at}/>
  </ReportButton>
}

view IntrusionMark(report: Report, heard_at: Moment) {
  live tubes = logbook.state.tubes_intruded(report, heard_at)

  if not @tubes.is_empty() {
    <small class="intrudes">" Intrudes on {wording.tubes(@tubes)}"</small>
  }
}

fn time_since(then: Moment, asked: Question) -> Text { wording.time_taken(asked.heard_at - then) }

view TooQuick(asked: Question, section: Section, rush: Rush) {
  "It's {wording.length(section.meters())} long, and they were "
  match rush {
    :from_other_end(since) => "at its other end {time_since(since, asked)} ago."
    :one_length(journey) | :there_and_back(journey) => {
      "{wording.whereabouts(journey.origin)} {time_since(journey.began_at, asked)} ago."
      if journey.meters > 0 {
        " They had {wording.length(journey.meters)} to go to reach it."
      }
    }
  }
  if rush is :there_and_back(_) {
    " They came in by the end where they finished, so they had to go there and back: {wording.length(2 * section.meters())}."
  }
}

view Answers(asked: Question, to: Place, offered: [Way], children: view()) {
  var shows_all = false

  live shown = if @shows_all { offered.size } else { min(offered.size, ways_shown_at_first) }
  live routes = offered.map(way => Route.stated(way.points)) + [Route.unknown]

  <TrafficWarning
    answers={@routes.map(route => Report.position(asked.name, to, route))}
    heard_at={asked.heard_at}
  />
  <p>
    "{asked.name} was {wording.whereabouts(asked.crew.place)} "
    "{time_since(asked.crew.placed_at, asked)} ago, and is now reported {wording.whereabouts(to)}."
    if offered.filter_map(way => way.overrun).first() is some(overrun)
        and (overrun.from, overrun.since) != (asked.crew.place, asked.crew.placed_at) {
      " They started out {wording.whereabouts(overrun.from)} {time_since(overrun.since, asked)} ago."
    }
    if asked.crew.is_ahead_of_clock(asked.heard_at) {
      " The clock has been set back, so they may have had much longer."
    }
    children()
  </p>
  <div class="answers">
    for i, way in offered[..@shown] key i {
      <Answer asked={asked} to={to} route={:stated(way.points)}>
        if way.points.is_empty() {
          <b>"Still there"</b>
        } else {
          <b>"By {wording.route(asked.crew.place, way.points, to)}"</b>
        }
        if way.overrun is some(overrun) {
          <small class="warning">
            "{wording.length(overrun.meters)} is too far for {time_since(overrun.since, asked)}"
          </small>
        }
        if not way.shut_doors.is_empty() {
          <small class="warning">"Doors recorded shut: {wording.sections(way.shut_doors)}"</small>
        }
      </Answer>
    }
    if @shown < offered.size {
      <button class="ghost" on.click={@shows_all = true}>"Show all {offered.size} ways"</button>
    }
    <Answer asked={asked} to={to} route={:unknown}>
      <b>"Route unknown"</b>
      <small>"Counts everywhere that they might have been"</small>
    </Answer>
  </div>
}

view Answer(asked: Question, to: Place, route: Route, children: view()) {
  live used = asked.crew.sections_used(to, route, asked.heard_at)
  live report = Report.position(asked.name, to, route)
  live canceled = @used.filter(section => logbook.state.sweeps.holds(section))

  <ReportButton class="answer" on.press={desk.answer(@report)}>
    <Sketch from={asked.crew.place} to={to} used={@used} takes_pass_road={route.takes_pass_road()}/>
    <div>
      children()
      if @canceled.is_empty() {
        <small class="cost">"Cancels no sweeps"</small>
      } else {
        <small class="cost danger">"Cancels {wording.sections(@canceled)}"</small>
      }
      <IntrusionMark report={@report} heard_at={asked.heard_at}/>
    </div>
  </ReportButton>
}
