#!/bin/sh
# Releases a program that has this package choose an order. Its things are of the type that's given
# as an argument, or else u8. A user's release proves some of the package's claims again, for their
# type, so it can fail even though `stet prove` passes here.
set -eu

type=${1:-u8}
package=$PWD
project=$(mktemp -d)
trap 'rm -rf "$project"' EXIT
cd "$project"
stet new . tool empty > /dev/null
stet add "$package" workshop/athand > /dev/null

cat > src/main.stet <<END
import workshop/athand

fn main() {
  jobs: List<List<$type>> = [[1, 2], [3], [1]]
  Console.print("{athand.schedule(jobs, job => job, 2).order}")
}
END

# The scripts that check time limits run beside this one.
nice stet release
order=$(out/main)
echo "$type: $order"
[ "$order" = "[0, 1, 2]" ]
