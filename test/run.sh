#!/bin/sh
# Runs the built program on messages in the styles of other calendars, across a change of the clocks.
set -eu

mail=$(dirname "$0")/mail
"$PROGRAM" show "$mail" > out
diff "$mail/rota.txt" out
"$PROGRAM" show "$mail/zoe.ics" "$mail/changes.ics" "$mail/invitation.ics" "$mail/ann.ics" > out
diff "$mail/rota.txt" out
