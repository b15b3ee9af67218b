#!/bin/sh
# Compares the built program's choice under upsets with studies that have their values written in.
set -eu
. "$(dirname "$0")/helpers.sh"

# The example's pellet, divided finely enough to give 55 bands.
oxidation_with_metal '"portions": 12, "layers": 10' > study.json

change_field reactant_mol_per_m3 8 11 < study.json > rich-feed.json
change_field mass_transfer_m_per_s 0.05 0.035 < study.json |
  change_field heat_transfer_w_per_m2_k 100 60 |
  change_field max_temperature_k 700 720 > low-flow.json
sed '$d' study.json > upsets.json
cat >> upsets.json <<'END'
, "upsets": [
    { "name": "rich-feed", "reactant_mol_per_m3": 11 },
    { "name": "low-flow", "mass_transfer_m_per_s": 0.035, "heat_transfer_w_per_m2_k": 60,
      "max_temperature_k": 720 }
  ]
}
END

"$PROGRAM" choose study.json > normal
"$PROGRAM" choose rich-feed.json > rich-feed
"$PROGRAM" choose low-flow.json > low-flow
"$PROGRAM" choose upsets.json > out

expect_text out "Without the upsets, $(chosen_in normal) would be chosen"

# The three separate tables have to bear out each verdict, worst case and margin, and the choice.
awk '
  /^The pellet overheats/ { limit = $5 }
  /^Chosen:/ && FILENAME == "out" { chosen = substr($2, 1, length($2) - 1) }
  !/^[0-9]+,/ { next }
  FILENAME == "normal" { figures[$1] = $4 " " $5 " " $6 " " $7 " " $8 }
  FILENAME != "out" {
    margin[$1, FILENAME] = limit - $6
    if (FILENAME == "normal" || limit - $6 < least[$1]) least[$1] = limit - $6
    if ($3 != "safe") unsafe[$1] = 1
    next
  }
  {
    rows++
    if ($3 != ($1 in unsafe ? "rejected" : "safe") || margin[$1, $4] != least[$1] ||
        ($5 - least[$1]) ^ 2 > 1e-12 || figures[$1] != $6 " " $7 " " $8 " " $9 " " $10) {
      print "wrong row: " $0
      wrong = 1
    }
    if ($3 == "safe") { yield[$1] = $6; if ($6 > best) best = $6 }
  }
  END { exit wrong || rows != 55 || !best || yield[chosen] != best }
' normal rich-feed low-flow out
