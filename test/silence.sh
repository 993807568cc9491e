#!/bin/sh
# Plays one silence against the built server, on the real clock, with the longest note allowed.
set -eu
folder=$(mktemp -d)
: > "$folder/log"
PORT=0 SMTP=log DATA="$folder/data" timeout 120 "$PROGRAM" > "$folder/log" 2>&1 &
server=$!
trap 'kill $server; wait $server || true; rm -r "$folder"' EXIT

# Waits for the server to log a line, as it does for each email.
wait_for() {
  for _ in $(seq 300); do
    found=$(grep -c "$1" "$folder/log" || true)
    sleep 0.2  # This also lets the rest of an email arrive.
    if [ "$found" -gt 0 ]; then return; fi
  done
  echo "The server never logged: $1" >&2
  cat "$folder/log" >&2
  exit 1
}

# Takes who is calling, an export and its arguments.
call() {
  curl -sS --fail-with-body -b "$folder/$1" -c "$folder/$1" -H "origin: $site" \
    -H 'content-type: application/json' \
    -H "idempotency-key: $(od -An -N8 -tx8 /dev/urandom | tr -d ' ')" \
    "$site/_calls/$2" -d "{$3}"
}

join() {
  details="\"name\":\"$1\",\"email\":\"$1@example.com\",\"password\":\"a-password\""
  call "$1" account/join "$details" > /dev/null
  wait_for "$1@example.com"
  code=$(grep -A1 "$1@example.com" "$folder/log" | sed -n '2s/.* //p')
  call "$1" account/join "$details,\"code\":\"$code\"" > /dev/null
}

wait_for '^ready '
site="http://127.0.0.1:$(sed -n 's/^ready //p' "$folder/log")"
join mara
join ed

call mara editors/invite '"name":"Ed","to":"ed@example.com"'
owner=$(call ed desk/overview '' | grep -o '"owner":"[^"]*"')
call ed desk/answer "$owner,\"accepts\":true"

text=$(printf '𐍈%.0s' $(seq 10000))
terms='"terms":{"delay_hours":0,"quorum":1,"readers":["ed@example.com"]}'
id=$(call mara notes/add "\"details\":{\"contents\":{\"title\":\"Route\",\"text\":\"$text\"},$terms}")
note="$owner,\"id\":$id"

deadline=$(node -p 'new Date(Date.now() + 10000).toISOString()')
call mara check_ins/check_in "\"round\":0,\"due\":{\"at\":\"$deadline\"},\"message\":\"\""
wait_for 'mara has missed a check-in'
call ed reading/envelope "$note" | grep sealed

call ed silence/confirm "$owner,\"round\":1,\"tried\":\"\""
call ed reading/record "$note"
shown=$(call ed reading/envelope "$note" | sed 's/.*"text":"//; s/".*//')
[ "$shown" = "$text" ]

call mara check_ins/check_in '"round":1,"due":{"in_hours":24},"message":""'
call ed reading/envelope "$note" | grep sealed
call mara history/report '' | grep '"title":"Route","reader":"Ed"'
