#!/bin/sh
# Proves a user's program that says `must only panic explicitly`, as their CI would on a fresh
# checkout. Such a program proves our claims again, and `stet add` doesn't give it our saved proofs.
set -eu

package=$PWD
work=$(mktemp -d)
trap 'rm -rf "$work"' EXIT

stet new "$work/user" tool empty > /dev/null
cd "$work/user"
stet add "$package" you/const_memory

readme_blocks() { sed -n "/^\`\`\`$1\$/,/^\`\`\`\$/p" "$package/README.md" | grep -v '^```'; }

# The README's example prints what the README shows.
readme_blocks stet > src/main.stet
stet build
test "$(tmp/main)" = "$(readme_blocks text)"

# Its proof's cache has to be empty, or that would answer in the prover's place.
{ echo 'must only panic explicitly'; readme_blocks stet; } > src/main.stet
STET_CACHE="$work/readme" stet prove

# Each public call.
sed 's|^import const_memory|import you/const_memory|' "$package/slow/every_call.stet" > src/main.stet
rm -rf proofs
STET_CACHE="$work/every_call" stet prove
