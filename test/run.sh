#!/bin/sh
# Tests the output and exit codes of the built program, $PROGRAM. It runs in an empty folder.
set -eu

# Runs a command, saves what it prints in the files out and err, and checks its exit code.
expect_exit() {
  expected_code=$1
  shift
  code=0
  "$@" > out 2> err || code=$?
  if [ "$code" != "$expected_code" ]; then
    echo "$*: expected exit code $expected_code, but got $code: $(cat err)"
    exit 1
  fi
}

expect_text() {
  grep -qF -- "$2" "$1" || { echo "expected '$2' in $1, but got: $(cat "$1")"; exit 1; }
}

# The example's pellet, divided finely enough to give 222 bands.
cat > study.json <<'END'
{
  "pellet": {
    "shape": "sphere",
    "radius_mm": 3,
    "diffusivity_m2_per_s": 2e-6,
    "conductivity_w_per_m_k": 0.2,
    "max_temperature_k": 700
  },
  "film": { "mass_transfer_m_per_s": 0.05, "heat_transfer_w_per_m2_k": 100 },
  "gas": { "reactant_mol_per_m3": 8, "low_temperature_k": 470, "high_temperature_k": 520 },
  "reactions": {
    "reference_temperature_k": 500,
    "main": { "rate_per_portion_per_s": 0.03, "activation_kj_per_mol": 100, "heat_kj_per_mol": 200 },
    "decay": { "rate_per_portion_per_s": 0.00002, "activation_kj_per_mol": 110, "heat_kj_per_mol": 150 }
  },
  "metal": { "portions": 12, "layers": 24 }
}
END

expect_exit 0 "$PROGRAM" choose study.json
expect_text out 'Compared 222 placements of 12 portions'
chosen=$(sed -n 's/^Chosen: \([0-9,]*\), with.*/\1/p' out)
rejected=$(awk '$3 == "rejected" { last = $1 } END { print last }' out)

# The printed table has to bear out the budget, each verdict and the choice.
awk -v chosen="$chosen" '
  /^[0-9]+,/ {
    total = 0
    for (layer = split($1, portions, ","); layer > 0; layer--) total += portions[layer]
    if (total != 12 || ($3 == "safe" ? $6 > 700 : $6 < 700)) { print "wrong row: " $0; wrong = 1 }
    if ($3 == "safe" && $4 > best) best = $4
    if ($3 == "safe" && $1 == chosen) chosen_yield = $4
  }
  END { exit wrong || !best || chosen_yield != best }
' out

expect_exit 0 "$PROGRAM" trace study.json "$chosen"
expect_exit 1 "$PROGRAM" trace study.json "$rejected"
expect_text out overheats

# The most layers whose bands are listed, and one more.
sed 's/"portions": 12, "layers": 24/"portions": 1, "layers": 200/' study.json > finest.json
expect_exit 0 "$PROGRAM" choose finest.json
expect_text out 'Compared 200 placements'
sed 's/"layers": 200/"layers": 201/' finest.json > too_fine.json
expect_exit 2 "$PROGRAM" choose too_fine.json
expect_text err 'more than 200 layers'

# The most layers that percentages can put metal in, each with the least that can be written.
sed 's/"portions": 12, "layers": 24/"portions": 10000, "layers": 10000/
  s/0.03,/3.6e-5,/; s/0.00002,/2.4e-8,/' study.json > thinnest.json
in_every_layer() { yes "$1" | head -n 10000 | paste -sd , -; }
expect_exit 1 "$PROGRAM" trace thinnest.json "$(in_every_layer 1)"
mv out in_portions
expect_exit 1 "$PROGRAM" trace thinnest.json "$(in_every_layer 0.01%)"
cmp out in_portions

expect_exit 2 "$PROGRAM" choose missing
expect_text err 'no such file or folder'

expect_exit 0 "$PROGRAM" --help
expect_text out usage
