#!/bin/sh
# Plays whole games with the built program, $PROGRAM. It runs in an empty folder.
set -eu

# A game asks for 18 moves, since the last horse of each round needs none.
yes 'a b' | head -n 18 > moves
for seed in 1 2 3 -9223372036854775808 9223372036854775807; do
  "$PROGRAM" --seed="$seed" < moves > game
  grep -q '=== Final scores ===' game
  tail -n 1 game | grep -Eq 'wins? with [0-9]+'
done

# The seed that a game shows deals that game again.
"$PROGRAM" < moves > first
seed=$(sed -n '1s/.*(seed \(.*\))/\1/p' first)
"$PROGRAM" --seed "$seed" < moves > second
cmp first second

# Without a seed, the deal changes.
for _ in 1 2 3 4; do "$PROGRAM" < /dev/null | cksum; done | sort -u > deals
test "$(wc -l < deals)" -gt 1

# A 10 MB line and one that isn't text are only mistakes.
{ head -c 10000000 /dev/zero | tr '\0' a; printf '\n\377\376\n'; cat moves; } > noisy
"$PROGRAM" --seed "$seed" < noisy > third
grep -v "^Type a letter, or one of" third | cmp - first

# The options that are printed on leaving take the game up again, even if no seed was given.
for given in '' '--gentle' '--gentle --seed -9223372036854775808'; do
  head -n 17 moves | "$PROGRAM" $given > left
  test "$(wc -L < left)" -le 80
  options=$(tail -n 1 left)
  echo 'b a' | "$PROGRAM" $options | sed -n '/=== Round 2 of 2, turn 9 /,$p' > resumed
  { head -n 17 moves; echo 'b a'; } | "$PROGRAM" ${options%--moves*} > unbroken
  test "$(head -n 1 unbroken)" = "$(head -n 1 left)"
  grep -q '=== Final scores ===' resumed
  sed -n '/=== Round 2 of 2, turn 9 /,$p' unbroken | cmp - resumed
done
