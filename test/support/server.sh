# Starts the built server for the script that includes this, and gives it the means to call that.
folder=$(mktemp -d)
: > "$folder/log"
PORT=0 SMTP=log DATA="$folder/data" timeout "${seconds:-120}" "$PROGRAM" > "$folder/log" 2>&1 &
server=$!
trap 'kill $server; wait $server || true; rm -r "$folder"' EXIT

# Waits for the server to log a line, as it does for each email.
wait_for() {
  for _ in $(seq 300); do
    found=$(grep -c "$1" "$folder/log" || true)
    sleep 0.2  # This also lets the rest of an email arrive.
    if [ "$found" -gt 0 ]; then return; fi
  done
  echo "The server never logged: $1" >&2
  cat "$folder/log" >&2
  exit 1
}

# Takes who is calling, an export and its arguments.
call() {
  curl -sS --fail-with-body -b "$folder/$1" -c "$folder/$1" -H "origin: $site" \
    -H 'content-type: application/json' \
    -H "idempotency-key: $(od -An -N8 -tx8 /dev/urandom | tr -d ' ')" \
    "$site/_calls/$2" -d "{$3}"
}

join() {
  details="\"name\":\"$1\",\"email\":\"$1@example.com\",\"password\":\"a-password\""
  call "$1" account/join "$details" > /dev/null
  wait_for "$1@example.com"
  code=$(grep -A1 "$1@example.com" "$folder/log" | sed -n '2s/.* //p')
  call "$1" account/join "$details,\"code\":\"$code\"" > /dev/null
}

# Takes who is inviting, and her name for the editor. Their address has that in lower case.
invite() {
  address="$(echo "$2" | tr A-Z a-z)@example.com"
  call "$1" editors/invite "\"name\":\"$2\",\"to\":\"$address\"" > /dev/null
}

# Prints the argument that names whoever has invited this editor, as in "owner":"ID".
inviter_of() { call "$1" desk/overview '' | grep -o '"owner":"[^"]*"'; }

# Takes an editor, and what inviter_of printed.
accept() { call "$1" desk/answer "$2,\"accepts\":true" > /dev/null; }

# Takes Mara's name for each editor, who joins and accepts her invitation. It sets $owner, which
# names her in their calls.
recruit() {
  for recruit in "$@"; do
    account=$(echo "$recruit" | tr A-Z a-z)
    join "$account"
    invite mara "$recruit"
    owner=$(inviter_of "$account")
    accept "$account" "$owner"
  done
}

# Mara makes her first check-in, with a deadline that's this many seconds away.
set_deadline() {
  deadline=$(node -p "new Date(Date.now() + $1 * 1000).toISOString()")
  call mara check_ins/check_in "\"round\":0,\"due\":{\"at\":\"$deadline\"},\"message\":\"\""
}

# Does that, and waits until an editor has been told that she has missed it.
miss_deadline() {
  set_deadline "$1"
  wait_for 'mara has missed a check-in'
}

wait_for '^ready '
site="http://127.0.0.1:$(sed -n 's/^ready //p' "$folder/log")"
