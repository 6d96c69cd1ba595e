#!/bin/bash
# Gives the built relay its roster in ways that a scene doesn't have. However a bad roster arrives,
# the relay has to exit with 2, and never listen.
for caller in "atm1 1" "w1 2" "w2 2" "w3 2" "lab 3" "olga 4"; do
  echo "$caller ${caller% *}-0123456789abcdef"
done > good
ln -s roster link
mkfifo fifo
status=0

# Prints "listening" or the exit code, for the roster at this path.
try_path() {
  exec 3< <(exec timeout 20 "$PROGRAM" --listen "127.0.0.1:$PORT" --roster "$1" <&4 2> log)
  if read -r _ <&3; then
    kill $!
    wait $!
    echo listening
  else
    wait $!
    echo $?
  fi
} 4<&0

# The same, for the file `roster` when it's handed over in this way.
try_way() {
  case $1 in
    file) try_path roster ;;
    link) try_path link ;;
    redirect) try_path /dev/stdin < roster ;;
    pipe) try_path /dev/stdin < <(cat roster) ;;
    descriptor) try_path /dev/fd/5 5< <(cat roster) ;;
    fifo)
      cat roster > fifo &
      writer=$!
      try_path fifo
      kill $writer 2> /dev/null
      ;;
  esac
}

expect() {
  if [[ $1 != "$2" ]]; then
    echo "$3: expected $2, and got $1"
    status=1
  fi
}

for line in "olga 0" "w1 5" "atm1 4" "nobody 0" "lab2 3"; do
  { cat good; echo "$line extra-0123456789abcdef"; } > roster
  for way in file link redirect pipe descriptor fifo; do
    expect "$(try_way $way)" 2 "\"$line\" by $way"
  done
done

cp good roster
for way in file link redirect; do expect "$(try_way $way)" listening "a good roster by $way"; done
for way in pipe descriptor fifo; do
  expect "$(try_way $way)" 2 "a good roster by $way"
  expect "$(grep -c 'has to be an ordinary file' log)" 1 "lines with the reason, by $way"
done

expect "$(try_path fifo)" 2 "a named pipe that nobody writes to"
exit $status
