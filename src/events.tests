import ./fixtures { ballot, contribution, day, job, leave, leave_ahead, motion, nomination }

fn parse_fields(fields: Str) -> Event { parse(`{"date":"2026-01-02",` + fields + "}") }

test "each kind of event is read" {
  (fields, action) = each(
    (`"type":"founder","member":"Ann","employer":"Acme"`, Action.founder(job("ann@acme"))),
    (`"type":"employer","member":"ann","employer":null`, Action.employer(job("ann"))),
    (`"type":"contribution","member":"ann"`, contribution("ann")),
    (`"type":"leave","member":"ann","through":"2026-01-09"`, leave("ann", through: 9)),
    (`"type":"leave","member":"ann","from":null,"through":"2026-01-09"`, leave("ann", through: 9)),
    (
      `"type":"leave","member":"ann","from":"2026-01-05","through":"2026-01-09"`,
      leave_ahead("ann", from: 5, through: 9),
    ),
    (`"type":"motion","motion":"m"`, motion("m")),
    (`"type":"nomination","motion":"m","nominee":"bo","by":"ann"`, nomination("m", "bo")),
    (`"vote":"no","motion":"m","member":"ann","type":"ballot"`, ballot("m", "ann", :no)),
  )

  expect parse_fields(fields) == Event { date: day(2), action }
}

test "an event that isn't fully understood is refused" {
  fields = each(
    `"type":"founder","member":"ann","employeer":"acme"`,
    `"type":"founder","member":"ann","employer":""`,
    `"type":"ballot","motion":"m","member":"ann","vote":"maybe"`,
    `"type":"ballot","motion":"m","member":"ann","vote":"yes","vote":"no"`,
    `"type":"leave","member":"ann","through":"2026-02-30"`,
    `"type":"leave","member":"ann"`,
    `"type":"leave","member":"ann","from":"2026-02-30","through":"2026-03-09"`,
    `"type":"employer","member":"ann","from":"2026-01-05"`,
    `"type":"party"`,
  )

  expect parse_fields(fields) fails json.Error { .. }
}
