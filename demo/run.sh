#!/bin/bash
# Usage: demo/run.sh PROGRAM [PORT]
# Starts a relay with nine workers, and has one cash machine crash whatever it talks to.
set -e
program=$1 port=${2:-7400}
folder=$(mktemp -d)
trap 'kill $(jobs -p); wait; rm -r "$folder"' EXIT

# Real tokens have to be random.
token() { echo "demo-token-for-$1"; }

# Answers each job, and crashes on a garbled one.
work() {
  while true; do
    exec 3<>"/dev/tcp/127.0.0.1/$port"
    echo "HELLO $(token "$1")" >&3
    while read -r kind id machine message <&3; do
      case $kind/$message in
        PING/) echo PONG >&3 ;;
        JOB/*garble*) echo "  ($1 crashes)"; break ;;
        JOB/*) echo "DONE $id $1 noted $message from $machine" >&3 ;;
      esac
    done
    exec 3>&-
    sleep 0.2
  done
}

# Sends one line as this caller, and prints the answer.
call() {
  echo "$1> $2"
  exec 3<>"/dev/tcp/127.0.0.1/$port"
  printf 'HELLO %s\n%s\n' "$(token "$1")" "$2" >&3
  read -r _ <&3
  read -r answer <&3
  echo "  $answer"
  if [[ $answer == OK* ]]; then head -n "${answer#OK }" <&3 | sed 's/^/  /'; fi
  exec 3>&-
}

{
  for name in atm{1..6}; do echo "$name 1 $(token "$name")"; done
  for name in w{1..9}; do echo "$name 2 $(token "$name")"; done
  echo "lab 3 $(token lab)"
  echo "olga 4 $(token olga)"
} > "$folder/roster"

mkfifo "$folder/ready"
"$program" --listen "127.0.0.1:$port" --roster "$folder/roster" --data "$folder/data" \
  > "$folder/ready" 2> "$folder/log" &
read -r _ < "$folder/ready" || { cat "$folder/log"; exit 1; }
for name in w{1..9} lab; do work "$name" 2> /dev/null & done
sleep 0.5

call olga "MACHINE atm1"
call olga "EXPOSED atm1"
call atm1 "cash-low"
call atm1 "garble"
call olga "QUARANTINED"
call atm2 "paper-jam"
call atm1 "door-closed"
call olga "RELEASE atm1"
