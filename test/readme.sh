#!/usr/bin/env bash
# Follows README.md as a new user would, in a program of its own. Only such a program shows which
# grants the package needs, since the package's own tests run without any limit.

set -euo pipefail

package=$PWD
work=$(mktemp -d)
trap 'rm -rf "$work"' EXIT

# Takes a language and a number N, and prints README.md's Nth block in that language.
block() {
  awk -v fence="\`\`\`$1" -v n="$2" \
    '/^```/ { inside = $0 == fence && ++seen == n; next } inside' "$package/README.md"
}

# Takes an exit code, the output, and the command that has to give them.
expect() {
  local code=0 output
  output=$("${@:3}") || code=$?
  if [[ $code != "$1" || $output != "$2" ]]; then
    printf '%s exited with %s, and printed:\n%s\nExpected %s, and:\n%s\n' \
      "${*:3}" "$code" "$output" "$1" "$2" >&2
    exit 1
  fi
}

# An example that's added to README.md has to be added here too.
expect 0 7 grep -c '^```.' README.md

stet build demo/main.stet --dev -o "$work/demo"
expect 0 "192000 samples seen in 1500 steps
decay, at 0.9770 of the peak rate
resume at sample 42000 of epoch 3" "$work/demo"

# This makes the program and enters its folder. `stet add` reports on the whole package, including
# the functions that the examples don't call.
cd "$work"
setup=$(block sh 1)
eval "${setup/PATH\/TO\/THIS\/FOLDER/\"\$package\"}" > "$work/added" 2>&1
expect 0 '`may use files.read`' grep -oE '`may [^`]*`|trust' "$work/added"

block stet 1 > src/main.stet
block stet 3 > src/main.tests

# Without the grant it's refused, which shows that grants are being checked.
cp package.stet "$work/granted"
grep -v 'may use files.read' "$work/granted" > package.stet
if refusal=$(stet check 2>&1); then
  echo "the package was let in with no grant" >&2
  exit 1
fi
grep -q 'may use files.read' <<< "$refusal"

cp "$work/granted" package.stet
stet check
stet test
stet build src/main.stet --dev -o resume

# The example resumes from step 1500, so a folder with no records isn't a new run.
mkdir -p runs/a
expect 1 "can't resume: no record covers steps 0 to 1499" ./resume

eval "$(block sh 2)"
position=$(block text 1)
expect 0 "$position" stet run

mv runs/a/1000.checkpoint.json "$work"
expect 1 "can't resume: no record covers steps 0 to 999" ./resume
mv "$work/1000.checkpoint.json" runs/a

# A latest link that goes outside is left out under a program's limits too, whatever is beside it.
mkdir runs/a/weights
mkfifo runs/a/weights/pipe
ln -s "$work" runs/a/weights/cache
ln -s "$PWD/runs" "$work/scratch"
for folder in ../a "$work/scratch/a" "$package/demo/run"; do
  ln -s "$folder/1500.checkpoint.json" runs/a/latest.checkpoint.json
  expect 0 "$position" ./resume
  rm runs/a/latest.checkpoint.json
done

block stet 2 > src/plan.stet
stet build src/plan.stet --dev -o plan
expect 0 "$(block text 2)" ./plan

rm runs/a/1500.checkpoint.json
expect 1 "can't resume: no record covers steps 1000 to 1499" ./resume
