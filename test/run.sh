#!/bin/sh
# Drives the built program, $PROGRAM, on real files. It runs in an empty folder.
set -eu

"$PROGRAM" init store
"$PROGRAM" append store - --at 2026-01-01 <<'END'
{"op":"license","customer":"acme","grants":[{"courts":["UKSC"],"subjects":"all","delay_days":30}]}
END
"$PROGRAM" log store | grep -q acme
