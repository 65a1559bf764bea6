import ./fixtures { day, name, plain_bylaws }

const founding = `{"date":"2026-01-01","type":"founder","member":"ann"}`
const opening = `{"date":"2026-01-02","type":"motion","motion":"m"}`
const late_ballot = `{"date":"2026-01-09","type":"ballot","motion":"m","member":"ann","vote":"no"}`

fn replay_until(today: Int, lines: [Str]) -> History {
  var replay = Replay.new(plain_bylaws, day(today))
  for line in lines { replay.add_line(line) }
  replay.finish()
}

test "a motion closes when its days are up, even if nothing else happens" {
  expect replay_until(4, [founding, opening]).foundation.open == Deque.of([name("m")])
  expect replay_until(5, [founding, opening]).foundation.open.is_empty()
}

test "an event with no effect is set aside with its line number, unless it's after today" {
  log = [founding, " ", opening, late_ballot]
  expect replay_until(9, log).set_aside == [SetAside { line: 4, reason: :too_late }]
  expect replay_until(9, log).later_events == 0
  expect replay_until(8, log).set_aside == [] and replay_until(8, log).later_events == 1
}

test "a bad line stops the replay, even if it's after today" {
  today = each(1, 9)
  expect replay_until(today, [founding, late_ballot, opening]) fails BadLine {
    line: 3,
    problem: :fault(:out_of_order),
  }

  expect replay_until(today, [late_ballot, "ann"]) fails BadLine { line: 2, problem: :malformed(_) }
}

test "a damaged line is refused or read, and never crashes" (position: u8, byte: u8?) {
  var line = copy late_ballot.bytes
  at = Int(position) % line.size
  if byte is some(changed) { line[at] = changed } else { line.truncate(at) }
  var replay = Replay.new(plain_bylaws, day(9))
  replay.add_line(line) catch e { expect e.line == 1 }
  expect replay.finish().foundation.today == day(9)
}

test "however a line is damaged, its message gives that line's number and no other" {
  amending = `{"date":"2026-01-02","type":"amendment","motion":"a",`
    + `"changes":{"inactivity":{"idle_days":9,"warning_days":1}}}`
  var line = copy each(late_ballot, amending[..]).bytes
  line[each(0..line.size)] = each('x', '"', ' ', '\r', 0xff)
  var replay = Replay.new(plain_bylaws, day(9))
  replay.add_line(founding)
  replay.add_line(line) catch e {
    expect "{e}".starts_with("line 2: ") and "{e}".count("line ") == 1
  }
}
