#!/bin/sh
# README.md's commands run as shown, and the program that they make can be proved without having to
# prove the package's claims again. It would have to if a `pub` function had a `proved require`, or
# if a guard under `must not panic` rested on a claim.
set -eu

work=$(mktemp -d)
trap 'rm -rf "$work"' EXIT

# This copy has a false lemma, which fails the program only if it does prove them again.
mkdir -p "$work/callgate/proofs"
cp -R ./*.stet core "$work/callgate"
sed 's/^  claim after.is_ready(steps)$/& and item == 0/' proofs/scratch.stet \
  > "$work/callgate/proofs/scratch.stet"
grep -q 'and item == 0$' "$work/callgate/proofs/scratch.stet"

commands=$(sed -n '/^```sh$/,/^```$/p' README.md | grep -v '^```')
cd "$work/callgate"
export TMPDIR="$work"
eval "$commands" > "$work/printed"
[ "$(tail -n 1 "$work/printed")" = "4 usr/" ]

# The commands leave this shell in the new program's folder.
stet prove
[ "$(stet run src/main.stet)" = "4 usr/" ]
