#!/bin/sh
# Seventy strangers write all the notes that they can, on the smallest server that's supported. A
# silence still has to play out, and end, at the first try of each step.
# Run `stet build`, and then `PROGRAM=tmp/main slow/full_server.sh`. It takes over a minute.
set -eu
export STET_MEMORY=${STET_MEMORY:-128M}
seconds=900
. "$(dirname "$0")/../test/support/server.sh"

strangers=$(seq -f 'stranger%g' 10 79)
for name in mara ed flo $strangers; do join "$name"; done

flo='"name":"Flo","address":"flo@example.com"'

# Takes who is writing, and the text.
write_note() {
  terms="\"terms\":{\"delay_hours\":0,\"quorum\":1,\"readers\":[{$flo}]}"
  call "$1" notes/add "\"details\":{\"contents\":{\"title\":\"Route\",\"text\":\"$2\"},$terms}"
}

# Her editors only accept once the server is full.
for name in mara $strangers; do invite "$name" Flo; done
invite mara Ed
owner=$(inviter_of ed)
note="$owner,\"id\":$(write_note mara 'By the coast')"
set_deadline 10

# Once the longest notes are refused, shorter ones take the room that's left.
long=$(printf '𐍈%.0s' $(seq 10000))
short=$(printf '𐍈%.0s' $(seq 1000))
for name in $strangers; do
  text=$long
  for _ in $(seq 50); do write_note "$name" "$text" > "$folder/reply" 2>&1 || text=$short; done
done

grep 'no room' "$folder/reply"
wait_for 'missed your check-in'

for name in ed flo; do accept "$name" "$owner"; done
call ed silence/confirm "$owner,\"round\":1,\"tried\":\"Both phones\""
call flo reading/record "$note"
call flo reading/envelope "$note" | grep 'By the coast'
call ed silence/withdraw "$owner,\"round\":1"
call flo reading/envelope "$note" | grep sealed
call ed silence/confirm "$owner,\"round\":1,\"tried\":\"\""

rm "$folder/mara"
call mara account/sign_in '"email":"mara@example.com","password":"a-password"'
call mara check_ins/check_in '"round":1,"due":{"in_hours":24},"message":""'
call flo reading/envelope "$note" | grep sealed
call mara history/report '' | grep '"title":"Route","reader":"Flo"'

# So does what has no part in a silence.
join gus
invite mara Gus
call mara editors/remove "$flo"
