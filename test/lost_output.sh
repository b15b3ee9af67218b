#!/bin/sh
# Tests what the built program, $PROGRAM, does when its output can't be written.
set -eu

cat > study.json <<'END'
{
  "pellet": {
    "shape": "sphere",
    "radius_mm": 3,
    "diffusivity_m2_per_s": 2e-6,
    "conductivity_w_per_m_k": 0.2,
    "max_temperature_k": 700
  },
  "film": { "mass_transfer_m_per_s": 0.05, "heat_transfer_w_per_m2_k": 100 },
  "gas": { "reactant_mol_per_m3": 8, "low_temperature_k": 470, "high_temperature_k": 520 },
  "reactions": {
    "reference_temperature_k": 500,
    "main": { "rate_per_portion_per_s": 0.03, "activation_kj_per_mol": 100, "heat_kj_per_mol": 200 },
    "decay": { "rate_per_portion_per_s": 0.00002, "activation_kj_per_mol": 110, "heat_kj_per_mol": 150 }
  },
  "metal": { "portions": 12, "layers": 6, "max_per_layer": 6 }
}
END

sed 's/"heat_kj_per_mol": 200/"heat_kj_per_mol": 1e308/' study.json > untraced.json

# Each of these runs the program with somewhere else for its output.
to_file() { "$PROGRAM" "$@" > out; }
to_full_device() { "$PROGRAM" "$@" > /dev/full; }
to_small_file() { (trap '' XFSZ; ulimit -f 20; exec "$PROGRAM" "$@" > out); }
to_closed_pipe() {
  rm -f pipe
  mkfifo pipe
  (exec 3<> pipe 4> pipe 3<&-; exec "$PROGRAM" "$@" >&4)
}
to_closed_pipe_with_no_signal() { (trap '' PIPE; to_closed_pipe "$@"); }

# Runs a command, and checks its exit code and all that it says on standard error.
expect_end() {
  expected="$1: $2"
  shift 2
  code=0
  "$@" 2> err || code=$?
  if [ "$code: $(cat err)" != "$expected" ]; then
    echo "$*: expected '$expected', but got '$code: $(cat err)'"
    exit 1
  fi
}

lost="The program couldn't write its standard output."

# Takes the exit code that a command has when all is well, and then the command.
expect_loss_reported() {
  usual_code=$1
  shift
  expect_end "$usual_code" '' to_file "$@"
  expect_end 101 "$lost" to_full_device "$@"
  expect_end 141 '' to_closed_pipe "$@"
  expect_end 141 '' to_closed_pipe_with_no_signal "$@"
}

expect_loss_reported 0 --help
expect_loss_reported 0 states study.json 6,6,0,0,0,0 --at 491
expect_loss_reported 0 trace study.json 0,6,6,0,0,0
expect_loss_reported 0 trace study.json 0,6,6,0,0,0 --csv
expect_loss_reported 0 choose study.json 0,6,6,0,0,0
expect_loss_reported 1 trace study.json 6,6,0,0,0,0
expect_loss_reported 1 trace study.json 6,6,0,0,0,0 --csv
expect_loss_reported 1 choose study.json 6,6,0,0,0,0
expect_loss_reported 3 choose untraced.json 6,6,0,0,0,0

# There's room for only part of this report.
expect_end 101 "$lost" to_small_file trace study.json 6,6,0,0,0,0 --csv
[ -s out ]

# A run with no report loses nothing.
expect_end 2 'pellet: a placement has to use exactly 12 portions' \
  to_full_device trace study.json 6,6,0,0,0,1
expect_end 3 "pellet: the study's numbers are too extreme to compute with" \
  to_full_device trace untraced.json 6,6,0,0,0,0
