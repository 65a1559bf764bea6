// Replays a log, which has one event on each line, up to a given day.
import json
import time { Date }
import ./bylaws { Bylaws }
import ./events { Fault, Refusal }
import ./foundation { Foundation }

pub data SetAside { line: Size, reason: Refusal }

pub data History {
  foundation: Foundation,
  set_aside: List<SetAside> = [],
  // How many events were left out because they're dated after today.
  later_events: Size = 0,
}

pub type Problem = malformed(json.Error) | fault(Fault)
pub data BadLine { line: Size, problem: Problem }

pub BadLine is Shown {
  fn text(self) -> Text {
    match @problem {
      // The JSON reader is given one line at a time, so where it names a line, that's always 1.
      :malformed(error) => "line {@line}: " + "{error}".replace("line 1: ", "")
      :fault(fault) => "line {@line}: {fault.message}"
    }
  }
}

pub type Replay { history: History, today: Date, line: Size = 0, last_date: Date? = none }

pub fn Replay.new(bylaws: Bylaws, today: Date) -> Replay {
  Replay { history: History { foundation: Foundation.new(bylaws) }, today }
}

// Takes the log's next line. A blank one is skipped.
pub fn Replay.add_line(edit self, text: [u8]) fails BadLine {
  @line += 1
  if text.trim().is_empty() { return }
  @add_event(text) catch e {
    problem: Problem = match e {
      json.Error(error) => :malformed(error)
      Fault(fault) => :fault(fault)
    }

    fail BadLine { line: @line, problem }
  }
}

fn Replay.add_event(edit self, text: [u8]) {
  event = events.parse(text)

  // Events after today are checked for order too, so that a mistyped year doesn't just drop one.
  if @last_date is some(last) and event.date < last { fail Fault.out_of_order }
  if event.date > @today {
    @history.later_events += 1
  } else if @history.foundation.apply(event) is some(reason) {
    @history.set_aside.push(SetAside { line: @line, reason })
  }

  @last_date = event.date
}

// Closes the motions whose last day was before today, and returns how things stand.
pub fn Replay.finish(take self) -> History {
  var history = take @history
  history.foundation.advance_to(@today) catch _ { panic("no event after today was applied") }
  history
}
