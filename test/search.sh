#!/bin/sh
# Twelve editors add all that they can to one silence, on the smallest server that's supported.
set -eu
export STET_MEMORY=128M
seconds=300
. "$(dirname "$0")/support/server.sh"

editors=$(seq -f 'editor%g' 10 21)
join mara
recruit $editors
miss_deadline 5

text=$(printf '𐍈%.0s' $(seq 500))
remark=$(printf '𐍉%.0s' $(seq 280))
search() {
  for i in $(seq 50); do
    if [ "$i" -le 40 ]; then kind=lead; else kind=contact; fi
    call "$1" search/add "$owner,\"round\":1,\"kind\":\"$kind\",\"text\":\"$text\""
  done

  for _ in $(seq 15); do
    call "$1" silence/confirm "$owner,\"round\":1,\"tried\":\"$remark\""
    call "$1" silence/withdraw "$owner,\"round\":1"
  done
}

searchers=
for name in $editors; do
  search "$name" > /dev/null &
  searchers="$searchers $!"
done
for searcher in $searchers; do wait "$searcher"; done

# Takes a call, whose reply has to have everything.
has_all() {
  call "$@" > "$folder/reply"
  [ "$(grep -oF "\"$text\"" "$folder/reply" | wc -l)" -eq 600 ]
  [ "$(grep -oF "\"$remark\"" "$folder/reply" | wc -l)" -eq 180 ]
  [ "$(grep -oF withdrew "$folder/reply" | wc -l)" -eq 180 ]
}

has_all editor10 search/log "$owner"
call mara check_ins/check_in '"round":1,"due":{"in_hours":24},"message":""'
[ "$(call editor10 search/log "$owner")" = null ]
has_all mara history/report ''
