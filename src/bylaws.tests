const shortest = """
  \{"voting_days": 7, "quorum": \{"at_least": "50%"}, "majority": \{"more_than": "1/2"},
  "employer_cap": "1/3", "misses_to_retire": 3}
  """

test "the rules on contributions are optional" {
  expect parse(shortest) == Bylaws {
    voting_days: 7,
    quorum: :at_least(Share { part: 50, whole: 100 }),
    majority: :more_than(Share { part: 1, whole: 2 }),
    employer_cap: Share { part: 1, whole: 3 },
    misses_to_retire: 3,
  }
}

test "a threshold that makes no sense is refused" {
  expect parse(shortest.replace("7", "0")) fails json.Error { path: "voting_days", .. }
  expect parse(shortest.replace("1/3", "0/3")) fails json.Error { path: "employer_cap", .. }
  expect parse(shortest.replace("50%", "150%")) fails json.Error { path: "quorum.at_least", .. }
}

test "a misspelled threshold is refused" {
  expect parse(shortest.replace("3}", `3, "inactivty": null}`)) fails json.Error { .. }
}
