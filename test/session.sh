#!/bin/bash
# Talks to the built server over real sockets, kills it, and checks what it remembers.
# The test runner sets PROGRAM and PORT.
set -e
trap 'kill "$pid" 2> /dev/null || true' EXIT

export STAFF_TOKENS=sam:staff-0123456789abcdef GAME_TOKENS=eu1:game-0123456789abcdef

connect() { exec 3<> "/dev/tcp/127.0.0.1/$PORT"; }

start_server() {
  "$PROGRAM" --listen "127.0.0.1:$PORT" &
  pid=$!
  for _ in $(seq 300); do
    (connect) 2> /dev/null && break
    sleep 0.1
  done
}

# Sends the request $1, and exits with an error unless the reply matches the pattern $2.
expect_reply() {
  printf '%s\n' "$1" >&3
  read -r -t 20 reply <&3 || reply='no reply'
  [[ $reply == $2 ]] || { echo "$1 gave $reply"; exit 1; }
}

ok='{"reply":"ok"}'
gift='{"op":"post","id":"gift","subject":"Sorry","items":{"potion":25},'
gift+='"as_of":"2020-06-01T00:00:00Z","conditions":[{"stat":"level","at_least":30}]}'
fact='{"player":"ann","stat":"level","value":30,"at":"2020-05-01T00:00:00Z"}'
collect='{"op":"collect","player":"ann","mailing":"gift",'
collect+='"inventory":{"free_slots":2,"stacks":{"potion":{"stack_size":10}}}}'

# Opens a connection with the token of the pair $1.
sign_in() {
  connect
  expect_reply '{"op":"hello","token":"'"${1#*:}"'"}' "$ok"
}

code=0
GAME_TOKENS=$STAFF_TOKENS timeout 20 "$PROGRAM" --listen "127.0.0.1:$PORT" || code=$?
[ $code = 2 ] || { echo "with one token for both roles, it exited with $code"; exit 1; }

start_server
sign_in "$STAFF_TOKENS"
expect_reply "$gift" "$ok"
sign_in "$GAME_TOKENS"
expect_reply '{"op":"record","facts":['"$fact"']}' "$ok"
expect_reply "$collect" '*"items":{"potion":20}*'
claim=$reply

kill -9 "$pid"
wait "$pid" 2> /dev/null || true
start_server
sign_in "$STAFF_TOKENS"
expect_reply "${gift/25/26}" '*"id_in_use"*'
sign_in "$GAME_TOKENS"
expect_reply "$collect" "$claim"
id=$(cut -d '"' -f 8 <<< "$claim")
expect_reply '{"op":"confirm","player":"ann","id":"'"$id"'"}' "$ok"
expect_reply '{"op":"login","player":"ann"}' '*"items":{"potion":5}*'

kill "$pid"
wait "$pid" || { echo "it didn't exit cleanly on SIGTERM"; exit 1; }
