#!/bin/sh
# She changes all twelve of the longest addresses, which fifty of the longest notes each name, on the
# smallest server that's supported. She then edits a note, and removes them all.
set -eu
export STET_MEMORY=128M
. "$(dirname "$0")/support/server.sh"

# Each address has 254 bytes, and starts with the five that are given.
label=$(printf 'd%.0s' $(seq 60))
rest="$(printf 'a%.0s' $(seq 59))@$label.$label.$label.museum"
addresses() { seq -s, -f "\"$1%g$rest\"" 10 21; }

# Each name has 100 characters, and ends with the two digits that its address has.
name=$(printf '𐍈%.0s' $(seq 98))
editor() { echo "\"name\":\"$name$2\",\"address\":\"$1$2$rest\""; }
readers() { for i in $(seq 10 21); do echo "{$(editor "$1" "$i")}"; done | paste -sd,; }

join mara
for i in $(seq 10 21); do
  call mara editors/invite "\"name\":\"$name$i\",\"to\":\"old$i$rest\""
done > /dev/null

contents="{\"title\":\"$(printf '𐍈%.0s' $(seq 80))\",\"text\":\"$(printf '𐍈%.0s' $(seq 10000))\"}"
terms="{\"delay_hours\":0,\"quorum\":1,\"readers\":[$(readers old)]}"
for _ in $(seq 50); do
  id=$(call mara notes/add "\"details\":{\"contents\":$contents,\"terms\":$terms}")
done

notes() { call mara notes/list '' && call mara notes/one "\"id\":$id"; }
notes > "$folder/before"
for i in $(seq 10 21); do
  change="\"name\":\"$name$i\",\"from\":\"old$i$rest\",\"to\":\"new$i$rest\""
  [ "$(call mara editors/change_address "$change")" = true ]
done

notes > "$folder/after"
[ "$(grep -oF "[$(addresses new)]" "$folder/after" | wc -l)" -eq 50 ]
grep -qF "[$(readers new)]" "$folder/after"
sed 's/"old/"new/g' "$folder/before" | cmp - "$folder/after"
wait_for "new21$rest"

details() {
  echo "{\"contents\":$contents,\"terms\":{\"delay_hours\":$1,\"quorum\":1,\"readers\":[$(readers new)]}}"
}
call mara notes/update "\"id\":$id,\"change\":{\"was\":$(details 0),\"now\":$(details 1)}" |
  grep -qF '"delay_hours":1'

for i in $(seq 10 21); do
  call mara editors/remove "$(editor old "$i")" 2>&1 | grep -qF "wasn't removed"
  call mara editors/remove "$(editor new "$i")"
done > /dev/null

[ "$(call mara notes/list '' | grep -oF '"readers":[]' | wc -l)" -eq 50 ]
