#!/bin/sh
# Checks that each of the 9,999 editions gets its eighteen cases, is dealt as it always has been, and
# has a Saturday that keeps the rules. It takes about two minutes on four cores. Run it after any
# change to the rules or the scripts, or to the version of Stet.
set -eu
cd "$(dirname "$0")/.."

stet build slow/deal_all.stet
tmp/deal_all > tmp/editions.txt
stet build slow/deal_saturdays.stet
tmp/deal_saturdays > tmp/saturdays.txt

diff site/src/rules/editions.txt tmp/editions.txt
diff site/src/rules/saturdays.txt tmp/saturdays.txt
echo "Every edition is dealt as recorded."
