import ./fixtures { name }

const shortest = """
  \{"voting_days": 7, "quorum": \{"at_least": "50%"}, "majority": \{"more_than": "1/2"},
  "employer_cap": "1/3", "misses_to_retire": 3}
  """

test "the rules on contributions are optional" {
  expect parse(shortest) == Bylaws {
    voting_days: 7,
    quorum: :at_least(Share { part: 50, whole: 100 }),
    majority: :more_than(Share { part: 1, whole: 2 }),
    employer_cap: Share { part: 1, whole: 3 },
    misses_to_retire: 3,
  }
}

test "a threshold that makes no sense is refused" {
  expect parse(shortest.replace("7", "0")) fails json.Error { path: "voting_days", .. }
  expect parse(shortest.replace("1/3", "0/3")) fails json.Error { path: "employer_cap", .. }
  expect parse(shortest.replace("50%", "150%")) fails json.Error { path: "quorum.at_least", .. }
}

test "a count that has to be positive can't be 0" {
  (ending, field) = each(
    ("0}", "misses_to_retire"),
    (`3, "nominee_needs": {"contributions": 0, "within_days": 9}}`, "nominee_needs.contributions"),
    (`3, "nominee_needs": {"contributions": 1, "within_days": 0}}`, "nominee_needs.within_days"),
  )

  expect parse(shortest.replace("3}", ending)) fails json.Error { .. }
  _ = parse(shortest.replace("3}", ending)) catch e { expect e.path == field }
}

test "a misspelled threshold is refused" {
  expect parse(shortest.replace("3}", `3, "inactivty": null}`)) fails json.Error { .. }
}

fn with_employers(list: Str) -> Bylaws {
  parse(shortest.replace("3}", "3, \"employers\": {list}}"))
}

test "listed employers are matched as other names are, and may be repeated" {
  bylaws = with_employers(`["Acme  Corp", "Bolt", "ACME CORP"]`)
  expect bylaws.allows_employer(each(name(" acme corp"), name("BOLT")))
  expect not bylaws.allows_employer(name("Acme"))
  expect bylaws.allows_employer(none)
}

test "an empty list of employers allows only none, and a null list allows any" {
  expect not with_employers("[]").allows_employer(name("acme"))
  expect with_employers("[]").allows_employer(none)
  expect with_employers("null").allows_employer(name("acme"))
}

test "a list of employers has to be a list of names" {
  expect with_employers(each(`"Acme"`, `[" "]`, `[null]`, `[1]`)) fails json.Error { .. }
}

test "amendment_needs has both a quorum and a majority, or is null" {
  (quorum, majority) = (`"quorum": {"at_least": "4/5"}`, `"majority": {"more_than": "2/3"}`)
  expect with_amendment_needs("\{{quorum}, {majority}}").amendment_needs == Thresholds {
    quorum: :at_least(Share { part: 4, whole: 5 }),
    majority: :more_than(Share { part: 2, whole: 3 }),
  }

  expect with_amendment_needs("null") == parse(shortest)
  expect with_amendment_needs("\{{each(quorum, majority)}}") fails json.Error { .. }
}

fn with_amendment_needs(needs: Str) -> Bylaws {
  parse(shortest.replace("3}", "3, \"amendment_needs\": {needs}}"))
}

fn with_one_miss_per_day(value: Str) -> Bylaws {
  parse(shortest.replace("3}", "3, \"one_miss_per_day\": {value}}"))
}

test "one_miss_per_day is true or false, and false if it's left out" {
  expect with_one_miss_per_day("true").one_miss_per_day
  expect not with_one_miss_per_day("false").one_miss_per_day
  expect not parse(shortest).one_miss_per_day
  expect with_one_miss_per_day(each("null", "0", "1", `"true"`, "[]", "\{}")) fails json.Error {
    path: "one_miss_per_day",
    ..,
  }
}
