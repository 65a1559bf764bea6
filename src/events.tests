import ./bylaws { Changes }
import ./fixtures {
  amendment, ballot, contribution, day, job, leave, leave_ahead, motion, nomination,
}

fn parse_fields(fields: Str) -> Event { parse(`{"date":"2026-01-02",` + fields + "}") }

test "each kind of event is read" {
  (fields, action) = each(
    (`"type":"founder","member":"Ann","employer":"Acme"`, Action.founder(job("ann@acme"))),
    (`"type":"employer","member":"ann","employer":null`, Action.employer(job("ann"))),
    (`"type":"employer","member":"ann"`, Action.employer(job("ann"))),
    (`"type":"contribution","member":"ann"`, contribution("ann")),
    (`"type":"leave","member":"ann","through":"2026-01-09"`, leave("ann", through: 9)),
    (`"type":"leave","member":"ann","from":null,"through":"2026-01-09"`, leave("ann", through: 9)),
    (
      `"type":"leave","member":"ann","from":"2026-01-05","through":"2026-01-09"`,
      leave_ahead("ann", from: 5, through: 9),
    ),
    (`"type":"motion","motion":"m"`, motion("m")),
    (`"type":"nomination","motion":"m","nominee":"bo","by":"ann"`, nomination("m", "bo")),
    (`"vote":"no","motion":"m","member":"ann","type":"ballot"`, ballot("m", "ann", :no)),
  )

  expect parse_fields(fields) == Event { date: day(2), action }
}

test "a nomination tells an employer that's null from one that's left out" {
  (field, employer): (Str, Name??) = each(
    ("", none),
    (`,"employer":null`, some(none)),
    (`,"employer":"Acme"`, some(Name.read("acme"))),
  )

  event = parse_fields(`"type":"nomination","motion":"m","nominee":"bo","by":"ann"` + field)
  expect event.action is :nomination(parsed) and parsed.employer == employer
}

test "an event that isn't fully understood is refused" {
  fields = each(
    `"type":"founder","member":"ann","employeer":"acme"`,
    `"type":"founder","member":"ann","employer":""`,
    `"type":"ballot","motion":"m","member":"ann","vote":"maybe"`,
    `"type":"ballot","motion":"m","member":"ann","vote":"yes","vote":"no"`,
    `"type":"leave","member":"ann","through":"2026-02-30"`,
    `"type":"leave","member":"ann"`,
    `"type":"leave","member":"ann","from":"2026-02-30","through":"2026-03-09"`,
    `"type":"employer","member":"ann","from":"2026-01-05"`,
    `"type":"party"`,
  )

  expect parse_fields(fields) fails json.Error { .. }
}

fn parse_changes(changes: Str) -> Action {
  parse_fields(`"type":"amendment","motion":"a","changes":` + changes).action
}

test "an amendment tells a rule that it removes from one that it leaves alone" {
  (written, changes) = each(
    (`{"warning_misses":0}`, Changes { warning_misses: 0 }),
    (`{"one_miss_per_day":true}`, Changes { one_miss_per_day: true }),
    (`{"one_miss_per_day":false}`, Changes { one_miss_per_day: false }),
    (`{"amendment_needs":null}`, Changes { amendment_needs: some(none) }),
    (`{"nominee_needs":null}`, Changes { nominee_needs: some(none) }),
    (`{"voting_days":9,"inactivity":null}`, Changes { inactivity: some(none), voting_days: 9 }),
  )

  expect parse_changes(written) == amendment("a", changes)
}

test "an amendment has to change something" {
  expect parse_changes(each(`{}`, "null", "[]")) fails json.Error { path: "changes", .. }
  expect parse_fields(`"type":"amendment","motion":"a"`) fails json.Error { path: "changes", .. }
}

test "an amendment can't remove a field that the bylaws need, or one with a default" {
  field =
    each("employer_cap", "majority", "misses_to_retire", "quorum", "voting_days", "warning_misses")
  expect parse_changes("\{\"inactivity\":null,\"{field}\":null}") fails json.Error { .. }
}

test "an amendment can't name employers, an unknown field or a value that the bylaws would refuse" {
  field = each(
    `"employers":["Acme"]`,
    `"employers":null`,
    `"majorty":{"at_least":"2/3"}`,
    `"warning_misses":2`,
    `"voting_days":0`,
    `"misses_to_retire":0`,
    `"one_miss_per_day":null`,
    `"one_miss_per_day":1`,
    `"one_miss_per_day":"true"`,
    `"employer_cap":"0%"`,
    `"quorum":{"at_least":"3/2"}`,
    `"inactivity":{"idle_days":9}`,
    `"inactivity":{"idle_days":9,"warning_days":1,"grace_days":1}`,
    `"nominee_needs":{"contributions":0,"within_days":9}`,
    `"amendment_needs":{"quorum":{"at_least":"1/2"}}`,
    `"amendment_needs":{"quorum":null,"majority":{"at_least":"1/2"}}`,
  )

  expect parse_changes(`{"warning_misses":1,` + field + "}") fails json.Error { .. }
}
