#!/bin/sh
# Plays one silence against the built server, on the real clock, with the longest note allowed.
set -eu
. "$(dirname "$0")/support/server.sh"

join mara
recruit Ed

text=$(printf '𐍈%.0s' $(seq 10000))
terms='"terms":{"delay_hours":0,"quorum":1,"readers":[{"name":"Ed","address":"ed@example.com"}]}'
id=$(call mara notes/add "\"details\":{\"contents\":{\"title\":\"Route\",\"text\":\"$text\"},$terms}")
note="$owner,\"id\":$id"

miss_deadline 10
call ed reading/envelope "$note" | grep sealed

call ed silence/confirm "$owner,\"round\":1,\"tried\":\"\""
call ed reading/record "$note"
shown=$(call ed reading/envelope "$note" | sed 's/.*"text":"//; s/".*//')
[ "$shown" = "$text" ]

call mara check_ins/check_in '"round":1,"due":{"in_hours":24},"message":""'
call ed reading/envelope "$note" | grep sealed
call mara history/report '' | grep '"title":"Route","reader":"Ed"'
