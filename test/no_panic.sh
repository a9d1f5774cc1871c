#!/bin/sh
# Releases programs that say `must not panic`, as a user would. It takes a project of their own,
# since here the package's claims may prove a guard, and in a user's project they may not.
set -eu

package=$PWD
work=$(mktemp -d)
trap 'rm -rf "$work"' EXIT

# Without the package's tests, adding it is much quicker.
mkdir "$work/outline" "$work/caller"
cp -R ./*.stet laws proofs "$work/outline"
cd "$work/caller"
stet new . tool empty
stet add ../outline docs/outline

release() {
  sed 's|^import outline|import docs/outline|' "$package/callers/$1.stet" > src/main.stet
  stet release --no-tests -o "out/$1"
}

release branch
echo 3.2 | out/branch > printed
printf '%s\n' '[3.2]' '[3.3]' '[inserted by edit 1]' '[3.3 until 3.4]' | diff - printed

# A function or a printed type that's added to the package has to be added to that program too.
names=$(sed -n 's/^pub fn \([A-Za-z_.]*(\).*/\1/p; s/^pub \([A-Za-z]*\) is Shown.*/\1/p' "$package"/*.stet)
test -n "$names"
for name in $names; do
  grep -qF "$name" "$package/callers/every_call.stet" || { echo "$name isn't used"; exit 1; }
done

release every_call
echo '3.2(i) 5.1 2' | out/every_call
