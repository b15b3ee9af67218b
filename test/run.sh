#!/bin/sh
# Tests the output and exit codes of the built program, $PROGRAM.
set -eu
. "$(dirname "$0")/helpers.sh"

# The example's pellet, divided finely enough to give 222 bands.
oxidation_with_metal '"portions": 12, "layers": 24' > study.json

expect_exit 0 "$PROGRAM" choose study.json
expect_text out 'Compared 222 placements of 12 portions'
chosen=$(chosen_in out)
rejected=$(awk '$3 == "rejected" { last = $1 } END { print last }' out)

# The printed table has to bear out the budget, each verdict and the choice.
awk -v chosen="$chosen" '
  /^[0-9]+,/ {
    total = 0
    for (layer = split($1, portions, ","); layer > 0; layer--) total += portions[layer]
    if (total != 12 || ($3 == "safe" ? $6 > 700 : $6 < 700)) { print "wrong row: " $0; wrong = 1 }
    if ($3 == "safe" && $4 > best) best = $4
    if ($3 == "safe" && $1 == chosen) chosen_yield = $4
  }
  END { exit wrong || !best || chosen_yield != best }
' out

expect_exit 0 "$PROGRAM" trace study.json "$chosen"
expect_exit 1 "$PROGRAM" trace study.json "$rejected"
expect_text out overheats

# The most layers whose bands are listed, and one more.
oxidation_with_metal '"portions": 1, "layers": 200' > finest.json
expect_exit 0 "$PROGRAM" choose finest.json
expect_text out 'Compared 200 placements'
oxidation_with_metal '"portions": 1, "layers": 201' > too_fine.json
expect_exit 2 "$PROGRAM" choose too_fine.json
expect_text err 'more than 200 layers'

# The most layers that percentages can put metal in, each with the least that can be written.
oxidation_with_metal '"portions": 10000, "layers": 10000' |
  change_field rate_per_portion_per_s 0.03 3.6e-5 |
  change_field rate_per_portion_per_s 0.00002 2.4e-8 > thinnest.json
in_every_layer() { yes "$1" | head -n 10000 | paste -sd , -; }
expect_exit 1 "$PROGRAM" trace thinnest.json "$(in_every_layer 1)"
mv out in_portions
expect_exit 1 "$PROGRAM" trace thinnest.json "$(in_every_layer 0.01%)"
cmp out in_portions

expect_exit 2 "$PROGRAM" choose missing
expect_text err 'no such file or folder'

expect_exit 0 "$PROGRAM" --help
expect_text out usage
