#!/bin/bash
# Gives the built relay its roster through a pipe, which a scene doesn't have.
for caller in "atm1 1" "w1 2" "w2 2" "w3 2" "lab 3" "olga 4"; do
  echo "$caller ${caller% *}-0123456789abcdef"
done > good
{ cat good; echo "olga 0 old-0123456789abcdef"; } > bad

# Starts the relay on this roster, and expects it to exit with 2 and not to listen.
expect_refused() {
  timeout 5 "$PROGRAM" --listen "127.0.0.1:$PORT" --roster "$1" > out 2> log
  code=$?
  if [[ $code != 2 || -s out ]]; then
    echo "the relay exited with $code on $1, after printing: $(cat out)"
    exit 1
  fi
}

expect_refused /dev/stdin < <(cat bad)
