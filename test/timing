# Helpers for the scripts that time cuts. They work on "store".
#
# The limits are on processor time, and follow from how long a full copy of everything takes on this
# machine.

# Takes a customer and their grants.
license() {
  echo "{\"op\":\"license\",\"customer\":\"$1\",\"grants\":[$2]}" | "$PROGRAM" append store - > /dev/null
}

# Takes a prefix, a first number and a last, and prints a list such as ["c0","c1"].
names() {
  echo "[$(seq -f "\"$1%.0f\"" -s , "$2" "$3")]"
}

set_limits() {
  license everything '{"courts":"all","subjects":"all"}'
  start=$(date +%s)
  "$PROGRAM" cut store everything > /dev/null
  seconds=$(($(date +%s) - start + 1))
  full_limit=$((2 * seconds + 2))
  update_limit=$((seconds + 1))
}

# Takes a limit in seconds, a customer, and a part of the report. It confirms the package too.
cut_within() {
  (ulimit -t "$1"; "$PROGRAM" cut store "$2" > report) || { echo "$2: no cut within $1 s"; exit 1; }
  grep -qF "$3" report || { echo "expected $3 in $(cat report)"; exit 1; }
  "$PROGRAM" confirm store "$2" "$(sed 's/.*"number":\([0-9]*\).*/\1/' report)"
}

empty_update='"update","added":0,"replaced":0,"removed":0,"segments_read":1,'
