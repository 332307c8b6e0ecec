import ./helpers { lines_too_wide, looks, named, view_of }
import ./horses { Horse }

// The plans for the first horse of the herd.
fn plans_of(view: View) -> Text {
  best_plans(view, :usual, 0).map(plan => plan.label()).join(", ")
}

fn set_up_by(horse: Str, own: Str) -> Text { plans_of(view_of(horse, own)) }

test set_up_by {
  "bay 2", ""                => "bay 2 +4"
  "bay 2", "bay 2"           => "bay 2 +5"
  "bay 2", "bay 3"           => "bay 1 +7, bay 4 +7, bay 2 +4"
  "bay 12", "bay 11"         => "bay 10 +7, bay 13 +7, bay 12 +4"
  "bay 1", "black 1, gray 1" => "chestnut 1 +10, bay 1 +4"
  "bay 1", "bay 0, bay 2"    => "bay 3 +5"
  "pearl 1", ""              => ""
  "pearl 1", "pearl 2"       => ""
  "gold 1", "gold 1"         => "gold 1 +5"
  "gold 1", "gold 2"         => ""
  "pearl 2", "pearl 3"       => "pearl 4 +3"
}

test "a coat is left out once the kept horse would be the last of its cards" {
  (coat, cards) = each(("gold", 4), ("pearl", 4), ("bay", 18), ("gray", 18))
  var view = view_of("{coat} 2", "{coat} 2")
  for at in 3..cards {
    view.stables[1 + at % 3].append(named("{coat} 9", "Kept{at}"))
  }

  expect plans_of(view) == "{coat} 2 +5"
  view.stables[1].append(named("{coat} 9", "Last"))
  expect plans_of(view) == ""
}

fn set_up_from(herd: Str) -> Text { plans_of(view_of(herd)) }

test set_up_from {
  "bay 2, bay 2, gray 0, gray 0, gray 0, gray 0" => "bay 2 +4!"
  "bay 2, bay 1, gray 0, gray 0, gray 0, gray 0" => "bay 2 +4"
  "bay 2, bay 2, gray 0, gray 0, gray 0"         => "bay 2 +4"
  "bay 2, bay 1, gray 0, gray 0, gray 0"         => "bay 2 +4!"
  "bay 2, bay 2, bay 1, gray 0"                  => "bay 2 +4"
}

test "a remembered horse that has been kept since marks nothing" {
  herd = named("bay 2, gray 0, gray 0, gray 0, gray 0", "Passed")
  var view = View { ..view_of("bay 2"), passed: [herd] }
  expect plans_of(view) == "bay 2 +4!"
  view.passed.push([])
  view.stables[1].push(herd[0])
  expect plans_of(view) == "bay 2 +4"
}

test "among plans with equal points, a marked one comes first" {
  view = view_of("bay 2, bay 4, gray 0, gray 0, gray 0, gray 0", "bay 3")
  expect plans_of(view) == "bay 4 +7!, bay 1 +7, bay 2 +4"
}

test "a row fits with the longest name and coat, and two digits in every number" {
  label = Plan { look: looks("chestnut 13")[0], points: 15, is_marked: true }.label()
  horse = Horse { name: "Thistle", look: looks("chestnut 12")[0] }
  row = plans_table(View { ..view_of(""), herd: [horse] }, :usual).lines()[1]
  expect row == "  a  Thistle  chestnut 12  chestnut 12 +4"
  expect lines_too_wide(row.replace("chestnut 12 +4", "{label}, {label}, {label}")) == []
}
