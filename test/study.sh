#!/bin/sh
# A full study of the example, of 1.4 million campaigns. The bands' numbers in study.txt come from
# flying every one of them in full, before the program had estimates.
set -eu

here=$(dirname "$0")
"$PROGRAM" "$here/../examples/orbiter.json" -n 100000 > out
diff "$here/study.txt" out
