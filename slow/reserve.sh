#!/bin/sh
# Strangers fill the smallest server that's supported with history, which has no limit. The steps of
# a silence then have to draw on the store's reserve, and entries mustn't. reserve.mjs has the story.
# Run `stet build`, and then `PROGRAM=tmp/main slow/reserve.sh`. It takes over a minute.
set -eu
export STET_MEMORY=${STET_MEMORY:-128M}
seconds=900
. "$(dirname "$0")/../test/support/server.sh"

helpers=$(seq -f 'helper%g' 10 27)
for name in mara ed flo early late $helpers; do join "$name"; done
node "$(dirname "$0")/reserve.mjs" "$site" "$folder" $helpers
