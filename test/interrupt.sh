#!/bin/sh
# Sends the built program, $PROGRAM, a real Ctrl-C. It runs in an empty folder.
set -eu

# Starts a game that reads the named pipe. A shell would have it ignore Ctrl-C in the background.
start() {
  : > shown
  env --default-signal=INT "$PROGRAM" --seed 7 < keys > shown &
  game=$!
}

# Presses Ctrl-C once this text has been shown, and expects the game to end as interrupted.
interrupt_after() {
  for _ in $(seq 300); do
    if grep -q "$1" shown; then break; fi
    sleep 0.1
  done
  kill -INT "$game"
  status=0
  wait "$game" || status=$?
  test "$status" -eq 130
}

cat > leaving <<END

You put down your brush. The game is left unfinished.
To go on from here, start it with these options:
  --seed 7 --moves cf
END
mkfifo keys

# A move is waiting for Enter.
start
exec 3> keys
printf 'c f\na\nb\n' >&3
interrupt_after 'Press Enter'
exec 3>&-
printf 'c f\na\nb\n' | "$PROGRAM" --seed 7 | head -n -3 | cat - leaving | cmp - shown

# The input never pauses.
start
{ echo 'c f'; timeout 30 yes advice; } > keys &
interrupt_after 'The coach would play'
wait
tail -n 4 shown | cmp - leaving
