#!/bin/sh
# A program can add the package, and prove and run README.md's example, without having to prove the
# package's claims again. It would have to if a `pub` function had a `proved require`, or if a guard
# under `must not panic` rested on a claim.
set -eu

work=$(mktemp -d)
trap 'rm -rf "$work"' EXIT

# This copy has a false lemma, which fails the program only if it does prove them again.
mkdir -p "$work/callgate/proofs"
cp -R ./*.stet core "$work/callgate"
sed 's/^  claim after.is_ready(steps)$/& and item == 0/' proofs/scratch.stet \
  > "$work/callgate/proofs/scratch.stet"
grep -q 'and item == 0$' "$work/callgate/proofs/scratch.stet"

example=$(sed -n '/^```stet$/,/^```$/p' README.md | grep -v '^```')
cd "$work"
stet new kernel tool empty
cd kernel
stet add ../callgate os/callgate
printf '%s\n' "$example" > src/main.stet
stet prove
[ "$(stet run src/main.stet)" = "4 usr/" ]
