#!/usr/bin/env bash
# Runs the built server with a dictionary from a real pipe, which a scenario test doesn't have.
set -eu
trap 'kill $(jobs -p) 2>/dev/null || true' EXIT

# Tries a command for up to 20 seconds.
soon() {
  for _ in $(seq 200); do
    if "$@"; then return; fi
    sleep 0.1
  done
  echo "never true: $*" >&2
  cat log >&2
  exit 1
}

start() {
  : >log
  "$PROGRAM" --port "$PORT" "$@" >>log 2>&1 &
  server=$!
  soon grep -q listening log
  exec 3<>"/dev/udp/127.0.0.1/$PORT"
}

stop() {
  kill "$server"
  wait "$server"
}

reply_has() {
  echo "$1" >&3
  read -r -t 10 -d '}' reply < <(dd bs=65536 count=1 <&3 2>/dev/null)
  [[ $reply == *"$2"* ]]
}

writes_do() { reply_has '{"op":"write","text":"do"}' "\"outlines\":$1"; }

echo '{}' >case.json
start --base <(echo '{"-T":"the","TKO":"do","TKAO":"do","KAT":"cat"}') --case case.json
writes_do '["TKO","TKAO"]'
echo '{"TKO":"Ms. Doe"}' >case.json
soon writes_do '["TKAO"]'
echo '{"TKO":' >case.json
soon grep -q 'case.json.*on line' log
writes_do '["TKAO"]'
echo '{}' >case.json
kill -HUP "$server"
soon writes_do '["TKO","TKAO"]'
stop

echo '{"TKO":"do"}' >base.json
start --base base.json --case <(echo '{"TKO":"Ms. Doe"}')
echo '{"TKO":"do","KAT":"cat"}' >base.json
soon reply_has '{"op":"translate","outline":"TKO/KAT"}' '"text":"Ms. Doe cat"'
stop
