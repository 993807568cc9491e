# Starts the built server for the script that includes this, and gives it the means to call that.
folder=$(mktemp -d)
: > "$folder/log"
PORT=0 SMTP=log DATA="$folder/data" timeout "${seconds:-120}" "$PROGRAM" > "$folder/log" 2>&1 &
server=$!
trap 'kill $server; wait $server || true; rm -r "$folder"' EXIT

# Waits for the server to log a line, as it does for each email.
wait_for() {
  for _ in $(seq 300); do
    found=$(grep -c "$1" "$folder/log" || true)
    sleep 0.2  # This also lets the rest of an email arrive.
    if [ "$found" -gt 0 ]; then return; fi
  done
  echo "The server never logged: $1" >&2
  cat "$folder/log" >&2
  exit 1
}

# Takes who is calling, an export and its arguments.
call() {
  curl -sS --fail-with-body -b "$folder/$1" -c "$folder/$1" -H "origin: $site" \
    -H 'content-type: application/json' \
    -H "idempotency-key: $(od -An -N8 -tx8 /dev/urandom | tr -d ' ')" \
    "$site/_calls/$2" -d "{$3}"
}

join() {
  details="\"name\":\"$1\",\"email\":\"$1@example.com\",\"password\":\"a-password\""
  call "$1" account/join "$details" > /dev/null
  wait_for "$1@example.com"
  code=$(grep -A1 "$1@example.com" "$folder/log" | sed -n '2s/.* //p')
  call "$1" account/join "$details,\"code\":\"$code\"" > /dev/null
}

wait_for '^ready '
site="http://127.0.0.1:$(sed -n 's/^ready //p' "$folder/log")"
