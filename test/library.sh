#!/bin/sh
# Another project can add the library, and use it.
set -eu

project=$(cd "$(dirname "$0")/.." && pwd)
stet new user tool empty
cd user
stet add "$project" foundation/voter_roll
