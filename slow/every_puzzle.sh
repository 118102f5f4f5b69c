#!/bin/sh
# Sets all 29,997 numbered puzzles and each daily from 2027 to 2036, and checks that they're as they
# always were. It takes some minutes, so run it by hand after a change to the setter or the rules.
cd "$(dirname "$0")/.." || exit 1

# One case may do only so much work, so each level goes in 33 batches of 303.
printed=$(stet eval site/src/sheet.tests -v --for 30m <<'END'
batch = each(0..33); fingerprint_of(numbered_sheets(each(Level.all), 1)[batch * 303..][..303])
fingerprint_of(daily_sheets(1))
END
)

prints=$(echo "$printed" | grep -o '"[0-9a-f]\{16\}"' | LC_ALL=C sort | cksum)
if [ "$prints" != "1544959868 1900" ]; then
  echo "$printed"
  echo "A puzzle has changed, or couldn't be set. The checksum is $prints."
  exit 1
fi

echo "Every puzzle is as it was."
