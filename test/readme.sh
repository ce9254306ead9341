#!/usr/bin/env bash
# Follows README.md as a new user would, in a program of its own. Only such a program shows which
# grants the package needs, since the package's own tests run without any limit.

set -euo pipefail

package=$PWD
work=$(mktemp -d)
trap 'rm -rf "$work"' EXIT

# Prints README.md's Nth block of Stet.
example() {
  awk -v n="$1" '/^```/ { inside = /^```stet$/ && ++seen == n; next } inside' "$package/README.md"
}

# Takes an exit code, the output, and the command that has to give them.
expect() {
  local code=0 output
  output=$("${@:3}") || code=$?
  if [[ $code != "$1" || $output != "$2" ]]; then
    printf '%s exited with %s, and printed:\n%s\nExpected %s, and:\n%s\n' \
      "${*:3}" "$code" "$output" "$1" "$2" >&2
    exit 1
  fi
}

# An example that's added to README.md has to be added here too.
expect 0 3 grep -c '^```stet$' README.md

stet build demo/main.stet --dev -o "$work/demo"
expect 0 "192000 samples seen in 1500 steps
decay, at 0.9770 of the peak rate
resume at sample 42000 of epoch 3" "$work/demo"

stet new "$work/user" tool empty
cd "$work/user"
echo '  may read runs' >> package.stet

# This reports on the whole package, including the functions that the examples don't call.
stet add "$package" ml/resumepos 2>&1 | tee "$work/added"
expect 0 '`may use files.read`' grep -oE '`may [^`]*`|trust' "$work/added"

example 1 > src/main.stet
example 3 > src/main.tests

# Without the grant it's refused, which shows that grants are being checked.
if refusal=$(stet check 2>&1); then
  echo "the package was let in with no grant" >&2
  exit 1
fi
grep -q 'may use files.read' <<< "$refusal"

echo '  may use files.read' >> package.stet
stet check
stet test
stet build src/main.stet --dev -o resume

# The example resumes from step 1500, so a folder with no records isn't a new run.
mkdir -p runs/a
expect 1 "can't resume: no record covers steps 0 to 1499" ./resume

# README.md's sample record comes after the demo's first one.
sed -n 's/^    \({"first_step".*\)/\1/p' "$package/README.md" > runs/a/1500.checkpoint.json
expect 1 "can't resume: no record covers steps 0 to 999" ./resume

cp "$package/demo/run/1000.checkpoint.json" runs/a
expect 0 "multiplier 0.9744380058222483, epoch 3, skip 42000" ./resume

# A latest link that goes outside is left out under a program's limits too, whatever is beside it.
mkdir runs/a/weights
mkfifo runs/a/weights/pipe
ln -s "$work" runs/a/weights/cache
ln -s "$PWD/runs" "$work/scratch"
for folder in ../a "$work/scratch/a" "$package/demo/run"; do
  ln -s "$folder/1500.checkpoint.json" runs/a/latest.checkpoint.json
  expect 0 "multiplier 0.9744380058222483, epoch 3, skip 42000" ./resume
  rm runs/a/latest.checkpoint.json
done

example 2 > src/plan.stet
stet build src/plan.stet --dev -o plan
expect 0 "epoch 3 has 31 steps left
worker 0 skips 21000
worker 1 skips 21000
the schedule ends in 3157 steps" ./plan

rm runs/a/1500.checkpoint.json
expect 1 "can't resume: no record covers steps 1000 to 1499" ./resume
