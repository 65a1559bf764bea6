#!/bin/sh
# Another project can add the library, and use it.
set -eu

project=$(cd "$(dirname "$0")/.." && pwd)
stet new user tool empty
cd user
stet add "$project" foundation/voter_roll

# The program in README.md, as it's written there.
cp -R "$project/example" example
awk '/^```$/ { inside = 0 } inside; /^```stet$/ { inside = 1 }' "$project/README.md" > src/main.stet
stet needs --fix
stet run src/main.stet > printed.txt
printf 'm1: passed\nm2: rejected\nm3: open\n' | diff - printed.txt

# Events that aren't JSON.
cat > src/main.stet <<'END'
import time { Date }
import foundation/voter_roll { Event, Foundation, History, Job, Name, Report }

const bylaws_json: [u8] = embed "../example/bylaws.json"

fn main() {
  var state = Foundation.new(voter_roll.parse_bylaws(bylaws_json))
  job = Job { member: Name.read("Ann") else panic("it's a name"), employer: none }
  _ = state.apply(Event { date: Date { year: 2026, month: 1, day: 1 }, action: :founder(job) })
  state.advance_to(Date { year: 2026, month: 1, day: 2 })
  Console.print(voter_roll.report_text(Report.of(History { foundation: state })))
}
END
stet needs --fix
stet run src/main.stet > printed.txt
grep -qx '  ann  -  1 vote' printed.txt

# An amendment that's given directly, and the bylaws that are then in force.
cat > src/main.stet <<'END'
import time { Date }
import foundation/voter_roll { Action, Amendment, Ballot, Changes, Event, Foundation, Job, Name }

const bylaws_json: [u8] = embed "../example/bylaws.json"

fn name(text: Str) -> Name { Name.read(text) else panic("it's a name") }

fn main() {
  var state = Foundation.new(voter_roll.parse_bylaws(bylaws_json))
  changes = Changes { voting_days: 14, inactivity: some(none) }
  actions: List<Action> = [
    :founder(Job { member: name("ann"), employer: none }),
    :amendment(Amendment { motion: name("a1"), changes }),
    :ballot(Ballot { motion: name("a1"), member: name("ann"), vote: :yes }),
  ]

  for action in actions {
    _ = state.apply(Event { date: Date { year: 2026, month: 1, day: 1 }, action })
  }

  for date in [Date { year: 2026, month: 1, day: 7 }, Date { year: 2026, month: 1, day: 8 }] {
    state.advance_to(date)
    Console.print("{state.bylaws.voting_days} {state.bylaws.inactivity is none}")
  }
}
END
stet needs --fix
stet run src/main.stet > printed.txt
printf '7 false\n14 true\n' | diff - printed.txt

# A nomination's three choices of employer, for a member who retired while at Acme.
cat > src/main.stet <<'END'
import time { Date }
import foundation/voter_roll { Action, Ballot, Event, Foundation, Job, Name, Nomination, Proposal }

const rules = `{"voting_days": 1, "quorum": {"at_least": "0%"}, "majority": {"more_than": "1/2"},`
  + `"employer_cap": "100%", "misses_to_retire": 1}`

fn name(text: Str) -> Name { Name.read(text) else panic("it's a name") }

fn print_employer_after(back: Nomination) {
  var state = Foundation.new(voter_roll.parse_bylaws(rules))
  days: List<List<Action>> = [
    [
      :founder(Job { member: back.by, employer: none }),
      :founder(Job { member: back.nominee, employer: name("Acme") }),
      :motion(Proposal { motion: name("m") }),
      :ballot(Ballot { motion: name("m"), member: back.by, vote: :yes }),
    ],
    [:nomination(back), :ballot(Ballot { motion: back.motion, member: back.by, vote: :yes })],
  ]

  for actions in days {
    for action in actions { _ = state.apply(Event { date: state.today, action }) }
    state.advance_to(state.today.plus_days(1) else panic("it's a date"))
  }

  Console.print("{state.roll().seats[back.nominee].employer else name("-")}")
}

fn main() {
  back = Nomination { motion: name("n"), nominee: name("bo"), by: name("ann") }
  print_employer_after(back)
  print_employer_after(Nomination { ..back, employer: some(none) })
  print_employer_after(Nomination { ..back, employer: name("Bolt") })
}
END
stet needs --fix
stet run src/main.stet > printed.txt
printf 'acme\n-\nbolt\n' | diff - printed.txt
