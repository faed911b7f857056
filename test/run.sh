#!/bin/sh
# Tests what the built program, $PROGRAM, does with real files. It runs in an empty folder.
set -eu

# Runs a command, saves what it prints in the files out and err, and checks its exit code.
expect_exit() {
  expected_code=$1
  shift
  code=0
  "$@" > out 2> err || code=$?
  if [ "$code" != "$expected_code" ]; then
    echo "$*: expected exit code $expected_code, but got $code: $(cat err)"
    exit 1
  fi
}

expect_text() {
  grep -qF -- "$2" "$1" || { echo "expected '$2' in $1, but got: $(cat "$1")"; exit 1; }
}

cat > trials.csv <<END
participant,trial,left_rating,right_rating,choice,rt_ms
ann,1,5,2,left,950
ann,2,1,4,right,1520
ann,3,3,3,,610
END
cat > glances.csv <<END
participant,trial,side,start_ms,end_ms
ann,1,left,0,900
ann,2,right,100,1500
END

expect_exit 0 "$PROGRAM" trials.csv glances.csv --out results --min-trials 2
expect_text results/listing.csv 'ann,3,excluded,bad_choice,trials,4'

expect_exit 1 "$PROGRAM" trials.csv glances.csv --out results
expect_exit 2 "$PROGRAM" missing.csv glances.csv --out results
expect_text err 'no such file or folder'

# An input is recognized under another name.
cp trials.csv original.csv
mkdir linked
ln trials.csv linked/listing.csv
expect_exit 2 "$PROGRAM" trials.csv glances.csv --out linked
cmp trials.csv original.csv

# That goes for the names that --save-used writes, too.
mkdir crossed
ln trials.csv crossed/glances.csv
for folder in . crossed; do
  expect_exit 2 "$PROGRAM" trials.csv glances.csv --out "$folder" --save-used
  expect_text err 'would be overwritten'
  cmp trials.csv original.csv
done

# The recordings are kept even if the run is given copies of them, or pipes.
cp glances.csv copy.csv
expect_exit 2 "$PROGRAM" original.csv copy.csv --out . --save-used
expect_text err 'trials.csv in the --out folder may be a recording'
cat trials.csv | expect_exit 2 "$PROGRAM" /dev/stdin copy.csv --out . --save-used
expect_text err 'trials.csv in the --out folder may be a recording'
cmp trials.csv original.csv
cmp glances.csv copy.csv

# A symbolic link that leaves the --out folder isn't followed at all.
mkdir pointing
ln -s ../trials.csv pointing/glances.csv
expect_exit 3 "$PROGRAM" trials.csv glances.csv --out pointing --save-used
expect_text err 'access is denied'
cmp trials.csv original.csv

# A write-protected file stops the run, even for root, and a replaced one keeps its permissions.
expect_exit 0 "$PROGRAM" trials.csv glances.csv --out kept --min-trials 2 --save-used
cp -R kept before
for name in listing.csv fits.csv trials.csv glances.csv; do
  chmod 444 "kept/$name"
  expect_exit 3 "$PROGRAM" trials.csv glances.csv --out kept --save-used
  expect_text err "$name"
  diff -r before kept
  chmod 600 "kept/$name"
done
expect_exit 1 "$PROGRAM" trials.csv glances.csv --out kept --save-used
test "$(ls -l kept | grep -c '^-rw-------')" = 4

expect_exit 0 "$PROGRAM" --help
expect_text out usage
expect_text out --save-used
