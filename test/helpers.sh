# What the scripts in this folder share. They run in an empty folder, and the built program is
# $PROGRAM. This file has no #! line, so that it isn't run as a test itself.

examples=$(dirname "$0")/../examples

# Prints the oxidation example, with these fields as its metal.
oxidation_with_metal() {
  sed "s/\"metal\": {.*}/\"metal\": { $1 }/" "$examples/oxidation.json"
}

# Copies a study from standard input, and changes the field $1 from $2 to $3.
change_field() {
  sed -E "s/\"$1\": $2([, ]|\$)/\"$1\": $3\1/"
}

# Runs a command, saves what it prints in the files out and err, and checks its exit code.
expect_exit() {
  expected_code=$1
  shift
  code=0
  "$@" > out 2> err || code=$?
  if [ "$code" != "$expected_code" ]; then
    echo "$*: expected exit code $expected_code, but got $code: $(cat err)"
    exit 1
  fi
}

# Checks that the file $1 has the text $2 in it.
expect_text() {
  grep -qF -- "$2" "$1" || { echo "expected '$2' in $1, but got: $(cat "$1")"; exit 1; }
}

# Prints the placement that was chosen in the report in the file $1.
chosen_in() {
  sed -n 's/^Chosen: \([0-9,]*\), with.*/\1/p' "$1"
}
