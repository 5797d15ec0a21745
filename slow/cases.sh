#!/bin/sh
# Runs the built program, $PROGRAM, on a template with 1,000 variables, 10,000 conditions and 20
# cases. It takes up to a minute, so the gate leaves it out.
set -eu

folder=$(mktemp -d)
trap 'rm -r "$folder"' EXIT
{
  seq -f 'x%.0f in 1..1' 999
  echo 'a in 1..40'
  yes 'require x999 > 0' | head -n 9980
  printf 'question: [[a]]\nanswer: [[a mod 20]]\n'
  for i in $(seq 0 19); do echo "case c$i: a mod 20 = $i"; done
} > "$folder/in"

timeout 300 "$PROGRAM" "$folder/in" --count 30 > /dev/null 2> "$folder/err"
grep -F 'c9 2, c10 1,' "$folder/err"
