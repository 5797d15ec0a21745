#!/bin/sh
# Tests the output and exit codes of the built program, $PROGRAM. It runs in an empty folder.
set -eu

# Runs a command, saves what it prints in the files out and err, and checks its exit code.
expect_exit() {
  expected_code=$1
  shift
  code=0
  "$@" > out 2> err || code=$?
  if [ "$code" != "$expected_code" ]; then
    echo "$*: expected exit code $expected_code, but got $code: $(cat err)"
    exit 1
  fi
}

expect_text() {
  grep -qF -- "$2" "$1" || { echo "expected '$2' in $1, but got: $(cat "$1")"; exit 1; }
}

printf 'a in 1..9\nrequire 3 * a = 12\nquestion: 3x = 12\nanswer: x = [[a]]\n' > in
expect_exit 0 "$PROGRAM" in --all
expect_text out '1. x = 4'

expect_exit 2 "$PROGRAM" missing
expect_text err 'no such file or folder'

expect_exit 0 "$PROGRAM" --help
expect_text out usage

wording='question: [[a]]\nanswer: [[a]]\n'

# A search that can't succeed ends at the default limit.
printf "a, b, c in 1..1000000\nrequire a^3 + b^3 = c^3\n$wording" > in
expect_exit 4 "$PROGRAM" in
expect_text err '0 versions in 10,000,000 steps'

# A million different versions.
printf "a in 1..1000000000\n$wording" > in
expect_exit 0 "$PROGRAM" in --count 1000000
if grep repeat err; then exit 1; fi
expect_text err '1,000,000 versions'

# Far more variables than the planner can try every order of.
{
  echo 'a, x0 in 1..9'
  echo 'require x0 = a'
  for i in $(seq 200); do printf 'x%d in 1..1000000\nrequire x%d = x%d + 1\n' $i $i $((i - 1)); done
  printf "$wording"
} > in
expect_exit 0 "$PROGRAM" in --all
expect_text err '9 versions in 1,818 steps'

# Writes its first argument, and then the second many times.
chain() {
  printf '%s' "$1"
  yes -- "$2" | head -n "$3" | tr -d '\n'
}

# A formula that's far too long is a mistake, and not a crash.
printf "a in 1..2\nrequire %s > 0\n$wording" "$(chain a '+a' 300000)" > in
expect_exit 1 "$PROGRAM" in --all
expect_text err 'in:2:9: a formula can have at most 10,000 numbers and words'

# Runs a line with each kind of chain. The longest that's allowed has to work, and a longer one has
# to be refused, well before the time is up.
expect_chains() {
  line=$1 first=$2 link=$3 words_in_link=$4
  for case in "0 $((9990 / words_in_link))" "1 $((10001 / words_in_link + 1))" "1 1000000"; do
    printf "a, x in 1..1\n$line\n$wording" "$(chain "$first" "$link" "${case#* }")" > in
    expect_exit "${case% *}" timeout 100 "$PROGRAM" in --all
  done
}

expect_chains 'require %s = x' a '*a' 1
expect_chains 'require %s = x' a '/a' 1
expect_chains 'require %s = x' a ' mod 7' 2
expect_chains 'require %s = x' a ' mod 1.5' 2
expect_chains 'require max(%s) = x' a ',a' 1
expect_chains 'require (%s)^2 > 0' a '+a' 1
expect_chains 'require %s' a '<=a' 1
expect_chains 'require %s' 'a = 1' ' and a = 1' 3
expect_chains 'require %s' 'a = 1' ' or a = 1' 3
expect_chains 'case long: %s' a '<=a' 1
expect_chains 'question: Q\nanswer: A\ncase one: a = 1\ncase rival: %s < 0' a '<=a' 1
expect_chains 'answer: [[%s]]' a '-a' 1
expect_chains 'answer: [[1, %s: terms x, 1]]' a '+a' 1

# A template that's far too large is a mistake, and not a crash or a long wait.
{ echo 'a in 1..2'; yes 'require a > 0' | head -n 1000000; printf "$wording"; } > in
expect_exit 1 "$PROGRAM" in --all
expect_text err 'in:10002:9: a template can have at most 10,000 conditions'

{ seq -f 'x%.0f in 1..1' 4000; echo 'a in 1..1'; printf "$wording"; } > in
expect_exit 1 "$PROGRAM" in --all
expect_text err 'in:1001:1: a template can have at most 1,000 variables'
