#!/bin/sh
# Runs the built program, whose vector code the other tests only run a lane at a time.
set -eu

top=$(dirname "$0")/..
example=$top/examples/orbiter.json

# Runs a command, saves what it prints in the files out and err, and checks its exit code.
expect_exit() {
  expected_code=$1
  shift
  code=0
  "$@" > out 2> err || code=$?
  if [ "$code" != "$expected_code" ]; then
    echo "$*: expected exit code $expected_code, but got $code: $(cat err)"
    exit 1
  fi
}

expect_text() {
  grep -qF -- "$2" "$1" || { echo "expected '$2' in $1, but got: $(cat "$1")"; exit 1; }
}

# Prints the example, with each field that's named set to the number that follows its name.
example_with() {
  edits=
  while [ $# -gt 0 ]; do
    grep -qF "\"$1\":" "$example" || { echo "the example has no $1" >&2; exit 1; }
    edits="$edits s/\"$1\": [^,]*/\"$1\": $2/;"
    shift 2
  done
  sed "$edits" "$example"
}

# Sets `arguments` to those of README.md's Nth command, and saves what it's shown to print in the
# file shown.
read_example() {
  awk -v n="$1" '/^```/ { inside = 0 } inside { print } /^```console/ { inside = ++seen == n }' \
    "$top/README.md" > block
  arguments=$(sed -n '1s|^\$ tmp/skim ||p' block)
  sed 1d block > shown
  [ -s shown ] || { echo "README.md has no example $1"; exit 1; }
}

# The example at its full size: 14 bands of 10,000 campaigns.
expect_exit 0 "$PROGRAM" "$example"
expect_text out 'from 0.075 to 0.3 W/cm²'
mv out whole

# README.md's commands print what it shows. They name their files from the project's top.
cp -R "$top/examples" .
read_example 1
expect_exit 0 "$PROGRAM" $arguments
diff shown out

read_example 2
walk_out=$arguments
expect_exit 0 "$PROGRAM" $walk_out
diff shown out
mv out walked

# It only shows how the third one's report begins.
read_example 3
expect_exit 0 "$PROGRAM" $arguments
sed '/^It failed/q' out | diff shown -
expect_exit 0 "$PROGRAM" $arguments --worth 0.5
expect_text out 'Change from the current band, 0.07:0.29.'

# One core gives the same answer as all of them.
if command -v taskset > /dev/null; then
  core=$(taskset -cp $$ | sed 's/.*: //; s/[-,].*//')
  expect_exit 0 taskset -c "$core" "$PROGRAM" "$example"
  diff whole out
  expect_exit 0 taskset -c "$core" "$PROGRAM" $walk_out
  diff walked out
fi

# The same numbers as src/main.tests gets.
example_with start_periapsis_km 110 start_apoapsis_km 1000 > short.json
expect_exit 0 "$PROGRAM" - -n 40 -b 0.05:0.1 -b 0.1:0.2 -b 0.5:0.6 --allow 10 < short.json
expect_text out '0.5:0.6   0.092  0.108     13.7     14.4    17.50%  70.00%       0   12.50%'

# The example, changed so that its advice would mislead without a warning or a hint.
example_with pass_scatter 0.15 campaign_scatter 0.05 start_periapsis_km 106 |
  sed 's/"max_weeks"/"max_correction_km": 0.01, &/' > stiff.json
expect_exit 0 "$PROGRAM" stiff.json
expect_text out 'from 0.24 to 0.48 W/cm²'
expect_text out 'Careful: in the median air most passes miss this band'
expect_text out 'The failures were counted for a first pass at 106 km.'

example_with pass_scatter 0.03 > calm.json
expect_exit 0 "$PROGRAM" calm.json -b 0.2:0.7
expect_text out 'No pass may be hotter than 0.6 W/cm².'

example_with heating_limit_w_cm2 3 > strong.json
expect_exit 1 "$PROGRAM" strong.json
expect_text out 'Other bands may do: try ones cooler than 0.15:0.6, with -b.'

expect_exit 1 "$PROGRAM" "$example" -b 0.15:0.3 --current 0.09:0.36
expect_text out 'The current band, 0.09:0.36, is too risky.'
expect_exit 0 "$PROGRAM" "$example" --current 0.077:0.308 --worth 100 --seed 3
expect_text out 'The current band, 0.077:0.308, is too risky.'

expect_exit 1 "$PROGRAM" "$example" --band 0.4:0.6
expect_text out 'No band is recommended'

expect_exit 2 "$PROGRAM" missing
expect_text err 'no such file or folder'
