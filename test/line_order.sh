#!/bin/sh
# Compares the order of each line in her form with the order that its reader sees, in Chromium.
# support/line_order.mjs has the notes.
set -eu
if ! command -v "${CHROME_PATH:-chromium}" > /dev/null; then
  echo "It needs Chromium." > "$SKIP_FILE"
  exit
fi

seconds=300
. "$(dirname "$0")/support/server.sh"

join mara
recruit ed flo

story() { timeout 120 node "$(dirname "$0")/support/line_order.mjs" "$@"; }
terms='"terms":{"delay_hours":0,"quorum":1,"readers":[{"name":"flo","address":"flo@example.com"}]}'
story texts | while read -r text; do
  call mara notes/add "\"details\":{\"contents\":{\"title\":\"Route\",\"text\":$text},$terms}"
  echo
done > "$folder/ids"

miss_deadline 10
call ed silence/confirm "$owner,\"round\":1,\"tried\":\"\""
while read -r id; do call flo reading/record "$owner,\"id\":$id"; done < "$folder/ids"
story compare "$site" "$folder" "{$owner}"
