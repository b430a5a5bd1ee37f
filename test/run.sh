#!/bin/sh
# Seals one small tender with the built program, $PROGRAM. It runs in an empty folder.
set -eu
trap 'chmod -R u+rwx .' EXIT

mkdir -p inbox/acme
echo 100 > inbox/acme/price
"$PROGRAM" inbox vault --deadline "$(date -u -d '+3 seconds' +%FT%T.%6NZ)" > out

grep -qxF '"acme": 1 timely, 0 late, 0 unproven, 0 withdrawn' out
cmp inbox/acme/price vault/sealed/acme/bid/price
grep -qF "$(sha256sum < inbox/acme/price | cut -c 1-64)" vault/sealed/acme/receipt.txt
test -z "$(find vault/sealed -perm /0277)"
test "$(ls vault | xargs)" = "ledger sealed"

# The kernel doesn't keep honest change times in /sys.
code=0
"$PROGRAM" /sys/kernel other --deadline 2020-01-01T00:00:00Z 2> err || code=$?
test "$code" = 1
grep -qF "the inbox is on sysfs" err || { cat err; exit 1; }
test ! -e other
