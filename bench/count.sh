#!/bin/sh
# Counts the instructions for one time around each program in loops/, built against the given commit
# and against the files as they are now. It fails if a count has risen by more than 2%.
# Run it from the package's top, as `bench/count.sh HEAD`. It needs valgrind.
set -eu

commit=${1:?give a commit to compare with}
scratch=$(mktemp -d)
trap 'rm -rf "$scratch"' EXIT
mkdir -p "$scratch/then/bench"
git archive "$commit" argplan.stet package.stet core | tar -x -C "$scratch/then"
cp -r bench/loops "$scratch/then/bench"

build() {
  stet build "bench/loops/$1.stet" -o "$2" > "$scratch/log" 2>&1 || { cat "$scratch/log"; exit 1; }
}

instructions() {
  valgrind --tool=cachegrind --cachegrind-out-file="$scratch/counts" "$@" > /dev/null 2>&1 || exit
  sed -n 's/^summary: \([0-9]*\).*/\1/p' "$scratch/counts"
}

# The difference between two runs leaves out the start and the planning.
per_round() {
  short=$(instructions "$@" 10000)
  long=$(instructions "$@" 20000)
  echo $(((long - short + 5000) / 10000))
}

status=0
for loop in receiver both both_twice caller; do
  (cd "$scratch/then" && build $loop "$scratch/before")
  build $loop "$scratch/after"
  for call in numbers small large; do
    before=$(per_round "$scratch/before" $call)
    after=$(per_round "$scratch/after" $call)
    verdict=
    if [ $((after * 100)) -gt $((before * 102)) ]; then verdict='  slower' status=1; fi
    printf '%-10s %-7s %4d -> %4d%s\n' $loop $call "$before" "$after" "$verdict"
  done
done

exit $status
