#!/bin/sh
# Tests the output and exit codes of the built program, $PROGRAM. It runs in an empty folder.
set -eu

# Runs a command, saves what it prints in the files out and err, and checks its exit code.
expect_exit() {
  expected_code=$1
  shift
  code=0
  "$@" > out 2> err || code=$?
  if [ "$code" != "$expected_code" ]; then
    echo "$*: expected exit code $expected_code, but got $code: $(cat err)"
    exit 1
  fi
}

expect_text() {
  grep -qF -- "$2" "$1" || { echo "expected '$2' in $1, but got: $(cat "$1")"; exit 1; }
}

mkdir dumps
printf 'size 4\nrow a1 a0\ncolumn b2..b0\n' > map
printf 'test one\nwrite 61\nread first\n' > dumps/plan.txt
printf 'aaca' > dumps/first
expect_exit 0 "$PROGRAM" map dumps
expect_text out 'differing bits in all tests: 1'

expect_exit 2 "$PROGRAM" map missing
expect_text err 'no such file or folder'

# A plan may name more dumps than can be open at once.
for n in $(seq 200); do
  cp dumps/first "dumps/copy$n"
  echo "read copy$n"
done >> dumps/plan.txt
expect_exit 0 sh -c 'ulimit -n 64 && exec "$PROGRAM" map dumps'
expect_text out 'wrong in 201 reads'

# Each core takes descriptors too. This memory has a piece for each of 64 cores.
mkdir wide
printf 'size 16MiB\nrow a23..a0\ncolumn b2..b0\n' > wide/map
printf 'test one\nwrite 00\n' > wide/plan.txt
printf '\001' > wide/dump
truncate -s 16M wide/dump
for n in $(seq 40); do
  ln wide/dump "wide/link$n"
  echo "read link$n"
done >> wide/plan.txt
for limit in 24 64 128; do
  for cores in 1 4 16 64; do
    expect_exit 0 sh -c "ulimit -n $limit && STET_CORES=$cores exec \"\$PROGRAM\" wide/map wide"
    expect_text out 'wrong in 40 reads'
  done
done

if [ -w /dev/full ]; then
  expect_exit 3 sh -c 'exec "$PROGRAM" map dumps > /dev/full'
  expect_text err 'the output is incomplete'
  expect_exit 3 sh -c 'exec "$PROGRAM" map dumps --csv > /dev/full'
  expect_text err 'the output is incomplete'
fi

# A named pipe is refused, and not waited for.
rm dumps/first
mkfifo dumps/first
expect_exit 2 "$PROGRAM" map dumps
expect_text err 'a pipe'
