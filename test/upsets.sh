#!/bin/sh
# Compares the built program's choice under upsets with studies that have their values written in.
set -eu

# The example's pellet, divided finely enough to give 55 bands.
cat > study.json <<'END'
{
  "pellet": {
    "shape": "sphere",
    "radius_mm": 3,
    "diffusivity_m2_per_s": 2e-6,
    "conductivity_w_per_m_k": 0.2,
    "max_temperature_k": 700
  },
  "film": { "mass_transfer_m_per_s": 0.05, "heat_transfer_w_per_m2_k": 100 },
  "gas": { "reactant_mol_per_m3": 8, "low_temperature_k": 470, "high_temperature_k": 520 },
  "reactions": {
    "reference_temperature_k": 500,
    "main": { "rate_per_portion_per_s": 0.03, "activation_kj_per_mol": 100, "heat_kj_per_mol": 200 },
    "decay": { "rate_per_portion_per_s": 0.00002, "activation_kj_per_mol": 110, "heat_kj_per_mol": 150 }
  },
  "metal": { "portions": 12, "layers": 10 }
}
END

sed 's/_m3": 8/_m3": 11/' study.json > rich-feed.json
sed 's/: 0.05,/: 0.035,/; s/_m2_k": 100/_m2_k": 60/; s/: 700/: 720/' study.json > low-flow.json
sed '$d' study.json > upsets.json
cat >> upsets.json <<'END'
, "upsets": [
    { "name": "rich-feed", "reactant_mol_per_m3": 11 },
    { "name": "low-flow", "mass_transfer_m_per_s": 0.035, "heat_transfer_w_per_m2_k": 60,
      "max_temperature_k": 720 }
  ]
}
END

"$PROGRAM" choose study.json > normal
"$PROGRAM" choose rich-feed.json > rich-feed
"$PROGRAM" choose low-flow.json > low-flow
"$PROGRAM" choose upsets.json > out

unprotected=$(sed -n 's/^Chosen: \([0-9,]*\), with.*/\1/p' normal)
grep -F "Without the upsets, $unprotected would be chosen" out

# The three separate tables have to bear out each verdict, worst case and margin, and the choice.
awk '
  /^The pellet overheats/ { limit = $5 }
  /^Chosen:/ && FILENAME == "out" { chosen = substr($2, 1, length($2) - 1) }
  !/^[0-9]+,/ { next }
  FILENAME == "normal" { figures[$1] = $4 " " $5 " " $6 " " $7 " " $8 }
  FILENAME != "out" {
    margin[$1, FILENAME] = limit - $6
    if (FILENAME == "normal" || limit - $6 < least[$1]) least[$1] = limit - $6
    if ($3 != "safe") unsafe[$1] = 1
    next
  }
  {
    rows++
    if ($3 != ($1 in unsafe ? "rejected" : "safe") || margin[$1, $4] != least[$1] ||
        ($5 - least[$1]) ^ 2 > 1e-12 || figures[$1] != $6 " " $7 " " $8 " " $9 " " $10) {
      print "wrong row: " $0
      wrong = 1
    }
    if ($3 == "safe") { yield[$1] = $6; if ($6 > best) best = $6 }
  }
  END { exit wrong || rows != 55 || !best || yield[chosen] != best }
' normal rich-feed low-flow out
