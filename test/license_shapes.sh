#!/bin/sh
# However a license is made long, it adds little to a cut. That's so even if every grant has been
# rewritten since the last delivery.
set -eu
. "$(dirname "$0")/timing"

"$PROGRAM" init store --segment-size 1000
awk 'BEGIN {
  for (i = 0; i < 250000; i++) {
    printf "{\"op\":\"publish\",\"id\":\"d%d\",\"court\":\"c%d\",\"subjects\":[", i, 1000 + i % 4000
    for (k = 0; k < 3; k++) printf "%s\"s%d\"", k ? "," : "", 1000 + (i * 7 + k * 1301) % 4000
    printf "],\"decided\":\"2020-01-01\",\"text\":\"x\"}\n"
  }
}' | "$PROGRAM" append store - --at 2021-01-01
set_limits

# Takes a number of grants, the form of their courts and that of their subjects, and more fields. A
# form is "all", or how many names a grant has and how far they're shifted from the last grant's.
grants() {
  awk -v count="$1" -v courts="$2" -v subjects="$3" -v more="$4" '
    function scope(prefix, form, grant,    part, i) {
      if (form == "all") { printf "\"all\""; return }
      split(form, part, "+")
      for (i = 0; i < part[1]; i++) printf "%s\"%s%d\"", i ? "," : "[", prefix, 1000 + grant * part[2] + i
      printf "]"
    }

    BEGIN {
      for (grant = 0; grant < count; grant++) {
        printf "%s{\"courts\":", grant ? "," : ""
        scope("c", courts, grant)
        printf ",\"subjects\":"
        scope("s", subjects, grant)
        printf "%s}", more
      }
    }'
}

while read -r count courts subjects; do
  customer="$count/$courts/$subjects"
  license "$customer" "$(grants "$count" "$courts" "$subjects" '')"
  cut_within "$full_limit" "$customer" '"full"'
  cut_within "$update_limit" "$customer" '"update","added":0,"replaced":0,"removed":0,'

  # This changes each grant, but not what it allows.
  license "$customer" "$(grants "$count" "$courts" "$subjects" ',"to":"2030-01-01","delay_days":1')"
  cut_within "$update_limit" "$customer" '"update","added":0,"replaced":0,"removed":0,'
done <<'END_OF_SHAPES'
1 40000+0 40000+0
3000 1+1 all
3000 all 1+1
3000 1+0 2+1
3000 2+1 1+0
80 400+0 1+1
80 1+1 400+0
30 500+100 all
30 all 500+100
30 500+100 500+100
END_OF_SHAPES
