// A scripted night to learn on, which has a clock of its own.
import ./night { Entry, Night }
import ./practice_calls { calls }
import ./reports { Report }

// Each entry that leaves the script takes about as long as a sweep, so that free play works too.
const time_off_script = 8m

pub data Practice { began_at: Moment, night: Night }

// The night as it stands once this many calls have been logged correctly.
pub fn Practice.after(count: Int, began_at: Moment) -> Practice {
  var so_far = Night()
  for call in calls[..count] {
    so_far.log(call.report, began_at + 1m * call.minute) catch _ {
      panic("the script breaks a rule")
    }
  }

  Practice { began_at, night: so_far }
}

fn is_call(entry: Entry) -> Bool { entry.struck_at is none and entry.report is not :remark(_) }

fn Practice.reports(self) -> List<Report> {
  @night.entries.filter(is_call).map(entry => entry.report)
}

// A name that's heard over the radio can be spelled in any way.
fn is_as_called(logged: Report, called: Report) -> Bool {
  match (logged, called) {
    (:hand_back(tube, _), :hand_back(named, _)) => tube == named
    else => logged == called
  }
}

pub fn Practice.calls_logged(self) -> Int {
  logged = @reports()
  for i, report in logged {
    if not is_as_called(report, calls.get(i)?.report else return i) { return i }
  }

  logged.size
}

pub fn Practice.entries_off_script(self) -> Int { @reports().size - @calls_logged() }

// The clock runs on from the last call, and is never behind an entry that stands, even if one
// before that has been struck out.
pub fn Practice.now(self) -> Moment {
  last: read Entry? = @night.entries.last_where(is_call)
  due = last.map(call => call.at + @pause()) else @began_at
  max(due, @night.entries[@night.last_standing() else return due].at)
}

// The time from the last call to the next.
fn Practice.pause(self) -> Duration {
  if @entries_off_script() > 0 { return time_off_script }
  done = @calls_logged()
  1m * (calls[min(done, calls.size - 1)].minute - calls[done - 1].minute)
}
