#!/usr/bin/env bash
# Runs the built server with real pipes and modification times, which a scenario test doesn't have.
# Each case writes its own files, and starts its own server.
set -eu
trap 'kill $(jobs -p) 2>/dev/null || true' EXIT

# Tries a command for up to 20 seconds.
soon() {
  for _ in $(seq 200); do
    if "$@"; then return; fi
    sleep 0.1
  done
  echo "never true: $*" >&2
  cat log >&2
  exit 1
}

start() {
  : >log
  "$PROGRAM" --port "$PORT" "$@" >>log 2>&1 &
  server=$!
  soon grep -q listening log
  exec 3<>"/dev/udp/127.0.0.1/$PORT"
}

stop() {
  kill "$server"
  wait "$server"
}

reply_has() {
  echo "$1" >&3
  read -r -t 10 -d '}' reply < <(dd bs=65536 count=1 <&3 2>/dev/null)
  [[ $reply == *"$2"* ]]
}

writes_do() { reply_has '{"op":"write","text":"do"}' "\"outlines\":$1"; }

reads_kat_as() { reply_has '{"op":"translate","outline":"KAT"}' "\"text\":\"$1\""; }

# Beside a piped base, good edits take effect and bad ones don't.
echo '{}' >case.json
start --base <(echo '{"-T":"the","TKO":"do","TKAO":"do","KAT":"cat"}') --case case.json
writes_do '["TKO","TKAO"]'
echo '{"TKO":"Ms. Doe"}' >case.json
soon writes_do '["TKAO"]'
echo '{"TKO":' >case.json
soon grep -q 'case.json.*on line' log
writes_do '["TKAO"]'
echo '{}' >case.json
kill -HUP "$server"
soon writes_do '["TKO","TKAO"]'
stop

# A piped case dictionary stays above a base that's reloaded.
echo '{"TKO":"do"}' >base.json
start --base base.json --case <(echo '{"TKO":"Ms. Doe"}')
echo '{"TKO":"do","KAT":"cat"}' >base.json
soon reply_has '{"op":"translate","outline":"TKO/KAT"}' '"text":"Ms. Doe cat"'
stop

# A file that becomes a pipe is a bad file, until it's a file again.
echo '{"KAT":"cat"}' >base.json
echo '{"KAT":"Kat"}' >case.json
start --base base.json --case case.json
mkfifo pipe
mv pipe case.json
soon grep -q 'case.json.*pipe' log
reads_kat_as Kat
kill -HUP "$server"
sleep 1
reads_kat_as Kat
echo '{"KAT":"Katz"}' >mended.json
mv mended.json case.json
soon reads_kat_as Katz
stop

# SIGHUP loads an edit that keeps the file's size and modification time.
echo '{"KAT":"cat"}' >base.json
touch -r base.json stamp
start --base base.json
sleep 3 # The server's first look at the file reads it again, changed or not.
echo '{"KAT":"Kat"}' >base.json
touch -r stamp base.json
kill -HUP "$server"
soon reads_kat_as Kat
stop
