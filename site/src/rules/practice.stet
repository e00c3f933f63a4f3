// A scripted night to learn on, which has a clock of its own.
import ./night { Night }
import ./practice_calls { calls }
import ./reports { Report }

// Each entry that leaves the script takes about as long as a sweep, so that free play works too.
const time_off_script = 8m

pub data Practice { began_at: Moment, night: Night }

// The night as it stands once this many calls have been logged correctly.
pub fn Practice.after(count: Int, began_at: Moment) -> Practice {
  var so_far = Night()
  for call in calls[..count] {
    so_far.log(call.report, began_at + 1m * call.minute) catch _ {
      panic("the script breaks a rule")
    }
  }

  Practice { began_at, night: so_far }
}

fn Practice.reports(self) -> List<Report> {
  standing = @night.entries.filter(it => it.struck_at is none and it.report is not :remark(_))
  standing.map(entry => entry.report)
}

// A name that's heard over the radio can be spelled in any way.
fn is_as_called(logged: Report, called: Report) -> Bool {
  match (logged, called) {
    (:hand_back(tube, _), :hand_back(named, _)) => tube == named
    else => logged == called
  }
}

pub fn Practice.calls_logged(self) -> Int {
  logged = @reports()
  for i, report in logged {
    if not is_as_called(report, calls.get(i)?.report else return i) { return i }
  }

  logged.size
}

pub fn Practice.entries_off_script(self) -> Int { @reports().size - @calls_logged() }

pub fn Practice.now(self) -> Moment {
  call = calls[min(@calls_logged(), calls.size - 1)]
  @began_at + 1m * call.minute + time_off_script * @entries_off_script()
}
