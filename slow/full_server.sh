#!/bin/sh
# Strangers fill the built server's memory with notes. A silence still has to play out, and end.
# Run `stet build`, and then `PROGRAM=tmp/main slow/full_server.sh`. It takes several minutes.
set -eu
export STET_MEMORY=512M
seconds=900
. "$(dirname "$0")/../test/support/server.sh"

strangers=$(seq -f 'stranger%g' 100 319)
for name in mara ed flo $strangers; do join "$name"; done

# Takes who is writing, and the text.
write_note() {
  terms='"terms":{"delay_hours":0,"quorum":1,"readers":["ed@example.com"]}'
  call "$1" notes/add "\"details\":{\"contents\":{\"title\":\"Route\",\"text\":\"$2\"},$terms}"
}

for name in mara $strangers; do
  call "$name" editors/invite '"name":"Ed","to":"ed@example.com"' > /dev/null
done

call mara editors/invite '"name":"Flo","to":"flo@example.com"'
owner=$(call flo desk/overview '' | grep -o '"owner":"[^"]*"')
note="$owner,\"id\":$(write_note mara 'By the coast')"
deadline=$(node -p 'new Date(Date.now() + 10000).toISOString()')
call mara check_ins/check_in "\"round\":0,\"due\":{\"at\":\"$deadline\"},\"message\":\"\""

wait_for 'missed your check-in'

# Takes a stranger, and the length of their notes.
fill() {
  text=$(printf '𐍈%.0s' $(seq "$2"))
  for _ in $(seq 50); do write_note "$1" "$text" > "$folder/reply" 2>&1 || return 1; done
}

# Once the longest notes are refused, shorter ones take the room that's left.
length=10000
for name in $strangers; do
  if ! fill "$name" "$length"; then length=1000 && sleep 1; fi
done

# A second after it refuses a change, the store may find a little room again.
while_full() {
  for last in $(echo "$strangers" | tail -n 10); do fill "$last" 1000 || true; done
  grep -q 'no room' "$folder/reply"
  call "$@"
}

for name in ed flo; do
  while_full "$name" desk/answer "$owner,\"accepts\":true"
  while_full "$name" silence/confirm "$owner,\"round\":1,\"tried\":\"Both phones\""
done

while_full ed reading/record "$note"
call ed reading/envelope "$note" | grep 'By the coast'
while_full mara editors/remove '"address":"flo@example.com"'
while_full ed silence/withdraw "$owner,\"round\":1"
call ed reading/envelope "$note" | grep sealed

while_full ed silence/confirm "$owner,\"round\":1,\"tried\":\"\""
while_full mara check_ins/check_in '"round":1,"due":{"in_hours":24},"message":""'
call ed reading/envelope "$note" | grep sealed
