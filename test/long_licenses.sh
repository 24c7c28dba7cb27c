#!/bin/sh
# Cuts for two long licenses, each among a million documents.
set -eu
. "$(dirname "$0")/timing"

# 80 grants, each for one subject from its own date in the same 400 courts.
"$PROGRAM" init store
awk 'BEGIN {
  for (i = 0; i < 1000000; i++) {
    printf "{\"op\":\"publish\",\"id\":\"d%d\",\"court\":\"c%d\",", i, i % 400
    printf "\"subjects\":[\"s%d\"],\"decided\":\"2020-01-01\",\"text\":\"x\"}\n", i % 101
  }
}' | "$PROGRAM" append store -
set_limits
courts=$(names c 0 399)
license many-grants "$(for i in $(seq 0 79); do
  echo "{\"courts\":$courts,\"subjects\":[\"s$i\"],\"from\":\"$((1900 + i))-01-01\"}"
done | paste -s -d ,)"
cut_within "$full_limit" many-grants '"full","added":792080,'
cut_within "$update_limit" many-grants "$empty_update"

# One grant of 19,000 subjects out of 20,000, where each document has five.
rm -r store
"$PROGRAM" init store
awk 'BEGIN {
  for (i = 0; i < 1000000; i++) {
    printf "{\"op\":\"publish\",\"id\":\"d%d\",\"court\":\"c\",\"subjects\":[", i
    for (k = 0; k < 5; k++) printf "%s\"s%d\"", k ? "," : "", 10000 + (i * 7 + k * 4001) % 20000
    printf "],\"decided\":\"2020-01-01\",\"text\":\"x\"}\n"
  }
}' | "$PROGRAM" append store -
set_limits
license many-subjects "{\"courts\":\"all\",\"subjects\":$(names s 10000 28999)}"
cut_within "$full_limit" many-subjects '"full","added":1000000,'
cut_within "$update_limit" many-subjects "$empty_update"
