import ./helpers { view_of }

// In each case, the neighbor wants a gray 1 and a bay 2 is on its way back.
fn move_for(own: Str, herd: Str) -> Move {
  gentle_move(view_of(herd, own, next: "gray 1, gray 1", passed: "gold 3, gold 3, pearl 1, bay 2"))
}

test "it keeps the horse that adds the most, and dapples the first of the others" {
  expect move_for("bay 2", "black 0, gray 1, bay 2, pearl 0") == Move { keep: 2, dapple: 0 }
  expect move_for("bay 2", "gold 3, black 0, gray 1, bay 2") == Move { keep: 0, dapple: 1 }
}

test "it counts what a horse adds to its best score, and not the points of the horse's team" {
  // A third bay 2 makes a troika of 9, which adds only 5.
  expect move_for("bay 2, bay 2", "bay 2, pearl 1") == Move { keep: 1, dapple: 0 }
}

test "on a tie it keeps the first, even at 0" {
  expect move_for("bay 2, gray 0", "black 0, gray 0, bay 2") == Move { keep: 1, dapple: 0 }
  expect move_for("", "chestnut 3, black 0, bay 2, gray 1") == Move { keep: 0, dapple: 1 }
}

test "it keeps the last horse without painting" {
  expect move_for("", "bay 0") == Move { keep: 0, dapple: none }
}
