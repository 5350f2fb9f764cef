#!/bin/sh
# Tests the output and exit codes of the built program, $PROGRAM. It runs in an empty folder.
set -eu

# Runs a command, saves what it prints in the files out and err, and checks its exit code.
expect_exit() {
  expected_code=$1
  shift
  code=0
  "$@" > out 2> err || code=$?
  if [ "$code" != "$expected_code" ]; then
    echo "$*: expected exit code $expected_code, but got $code: $(cat err)"
    exit 1
  fi
}

expect_text() {
  grep -qF -- "$2" "$1" || { echo "expected '$2' in $1, but got: $(cat "$1")"; exit 1; }
}

printf 'pressure_kpa,temperature_c,density_kg_m3\n' > table
printf '5000,10,860\n5000,20,140\n6000,10,880\n6000,20,780\n' >> table
printf 'temperature_c,pressure_kpa\n10,4600\n15,5150\n20,5700\n' > curve
printf 'time,pressure_kpa,temperature_c,volume_m3\n2027-01-01T00:00:00Z,5500,15,10\n' > readings

expect_exit 0 "$PROGRAM" convert table curve - < readings
expect_text out ',converted,liquid,840.000,8400.000'

expect_exit 1 "$PROGRAM" convert curve table readings
expect_text err density_kg_m3

expect_exit 2 "$PROGRAM" convert table curve missing
expect_text err 'no such file or folder'

expect_exit 0 "$PROGRAM" --help
expect_text out usage

onto_full_disk() { "$@" > /dev/full; }

expect_full_disk() {
  expect_exit 2 onto_full_disk "$PROGRAM" "$@"
  expect_text err 'the disk is full'
}

# A short output fails when it's flushed at the end, and a long one partway through.
"$PROGRAM" sample --days 100 > many
for command in convert compare book; do
  expect_full_disk $command table curve readings
  expect_full_disk $command table curve many
  expect_full_disk $command --help
done

expect_full_disk book table curve readings --estimates
expect_full_disk book table curve many --estimates
expect_full_disk sample --days 1
expect_full_disk sample --days 100
expect_full_disk --help
