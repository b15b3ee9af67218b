#!/bin/sh
# Tests that README.md's first example runs as shown.
set -eu
. "$(dirname "$0")/helpers.sh"

# The report is the indented lines after the command, up to the next paragraph.
awk '
  is_report && /^[^ ]/ { exit }
  is_report { print substr($0, 5) }
  $0 == "    $ tmp/main choose examples/oxidation.json" { is_report = 1 }
' "$(dirname "$0")/../README.md" | sed '$d' > shown

expect_exit 0 "$PROGRAM" choose "$examples/oxidation.json"
diff shown out
