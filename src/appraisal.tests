import ./helpers { look, looks }

fn favorite(stable: Str, herd: Str) -> Text {
  var appraiser = Appraiser(looks(stable))
  looks(herd)[appraiser.favorite(looks(herd))].label()
}

test favorite {
  "", "bay 0, pearl 1, gold 1"                          => "pearl 1"
  "bay 2", "gray 0, bay 2, gold 1"                      => "bay 2"
  "bay 2", "gray 0, bay 3"                              => "bay 3"
  "bay 1, black 1, gray 1", "bay 1, chestnut 1, gold 3" => "chestnut 1"
}

test "on the last turn, a horse is worth just what it scores" {
  var appraiser = Appraiser(List.filled(19, look("bay 0")))
  expect appraiser.worth(look("bay 0")) == 6.0
  expect appraiser.worth(look("bay 1")) == 0.0
}
