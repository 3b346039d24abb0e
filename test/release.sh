#!/bin/sh
# Releases a program that has this package choose an order, once for each type of thing that's named
# as an argument. A user's release proves some of the package's claims again, for their type, so it
# can fail even though `stet prove` passes here.
set -eu

[ $# -gt 0 ] || set -- u8 i8
package=$PWD
project=$(mktemp -d)
trap 'rm -rf "$project"' EXIT
cd "$project"
stet new . tool empty > /dev/null
stet add "$package" workshop/athand > /dev/null

for type in "$@"; do
  cat > src/main.stet <<END
import workshop/athand

fn main() {
  jobs: List<List<$type>> = [[1, 2], [3], [1]]
  Console.print("{athand.schedule(jobs, job => job, 2).order}")
}
END

  # The scripts that check time limits run beside this one.
  nice stet release
  order=$(out/main)
  echo "$type: $order"
  [ "$order" = "[0, 1, 2]" ]
done
