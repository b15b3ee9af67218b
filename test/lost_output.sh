#!/bin/sh
# Tests what the built program, $PROGRAM, does when its output can't be written.
set -eu
. "$(dirname "$0")/helpers.sh"

cp "$examples/oxidation.json" study.json
change_field heat_kj_per_mol 200 1e308 < study.json > untraced.json

# Each of these runs the program with somewhere else for its output.
to_full_device() { "$PROGRAM" "$@" > /dev/full; }
to_small_file() { (trap '' XFSZ; ulimit -f 20; exec "$PROGRAM" "$@" > partial); }
to_closed_pipe() {
  rm -f pipe
  mkfifo pipe
  (exec 3<> pipe 4> pipe 3<&-; exec "$PROGRAM" "$@" >&4)
}
to_closed_pipe_with_no_signal() { (trap '' PIPE; to_closed_pipe "$@"); }

# Takes an exit code, all that standard error should say, and then the command.
expect_end() {
  end_code=$1
  message=$2
  shift 2
  expect_exit "$end_code" "$@"
  [ "$(cat err)" = "$message" ] || { echo "$*: expected '$message', but got '$(cat err)'"; exit 1; }
}

lost="The program couldn't write its standard output."

# Takes the exit code that a command has when all is well, and then the command.
expect_loss_reported() {
  usual_code=$1
  shift
  expect_end "$usual_code" '' "$PROGRAM" "$@"
  expect_end 101 "$lost" to_full_device "$@"
  expect_end 141 '' to_closed_pipe "$@"
  expect_end 141 '' to_closed_pipe_with_no_signal "$@"
}

expect_loss_reported 0 --help
expect_loss_reported 0 states study.json 6,6,0,0,0,0 --at 491
expect_loss_reported 0 trace study.json 0,6,6,0,0,0
expect_loss_reported 0 trace study.json 0,6,6,0,0,0 --csv
expect_loss_reported 0 choose study.json 0,6,6,0,0,0
expect_loss_reported 1 trace study.json 6,6,0,0,0,0
expect_loss_reported 1 trace study.json 6,6,0,0,0,0 --csv
expect_loss_reported 1 choose study.json 6,6,0,0,0,0
expect_loss_reported 3 choose untraced.json 6,6,0,0,0,0

# There's room for only part of this report.
expect_end 101 "$lost" to_small_file trace study.json 6,6,0,0,0,0 --csv
[ -s partial ]

# A run with no report loses nothing.
expect_end 2 'pellet: a placement has to use exactly 12 portions' \
  to_full_device trace study.json 6,6,0,0,0,1
expect_end 3 "pellet: the study's numbers are too extreme to compute with" \
  to_full_device trace untraced.json 6,6,0,0,0,0
