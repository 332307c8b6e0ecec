import ./helpers { looks, named }
import ./horses { looks_of }

test "one horse is kept and another is dappled" {
  herd = named("bay 0, gray 2, gold 1")
  expect looks_of(Move { keep: 0, dapple: 2 }.hand_on(herd)) == looks("gray 2, gold 2")
  expect looks_of(Move { keep: 2, dapple: 0 }.hand_on(herd)) == looks("bay 1, gray 2")
}

test "the dapple can't be skipped, or go on the horse that's kept" {
  herd = named("bay 0, gray 2")
  expect not Move { keep: 0, dapple: none }.is_allowed(herd)
  expect not Move { keep: 0, dapple: 0 }.is_allowed(herd)
  expect not Move { keep: 0, dapple: 2 }.is_allowed(herd)
  expect not Move { keep: 2, dapple: 0 }.is_allowed(herd)
}

test "the last horse is kept without a dapple" {
  herd = named("bay 0")
  expect allowed_moves(herd) == [Move { keep: 0, dapple: none }]
  expect Move { keep: 0, dapple: none }.hand_on(herd).is_empty()
}

test "the listed moves are the allowed ones" {
  herd = named("bay 0, gray 2, gold 1")[..each(0..=3)]
  move = Move { keep: each(0..=3), dapple: Size.of(each(-1..=3)) }
  expect allowed_moves(herd).has(move) == move.is_allowed(herd)
}
