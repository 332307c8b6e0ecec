import ./helpers { looks, named, view_of }
import ./horses { Horse }

// The next painter collects bay 0, the one after it gray 0, and the last one black 0.
fn collectors() -> View {
  view_of("", next: "bay 0, bay 0", across: "gray 0, gray 0", last: "black 0, black 0")
}

fn passed(herd: Str) -> PassedHerd { PassedHerd { horses: named(herd) } }

test "each of the other painters is expected to take what it collects" {
  var forecast = Forecast(collectors())
  expect forecast.survivors(passed("black 0, chestnut 2, gray 0, bay 0"), :rival)
    == looks("chestnut 2")
  expect forecast.survivors(passed("black 0, gray 0, bay 0"), :rival).is_empty()
}

test "a remembered horse is crossed off once it's in a stable, even if it was dappled since" {
  var view = collectors()
  older = named("bay 0, chestnut 2, gray 0, black 0, gold 1", "Older")
  view.passed = [older, []]
  view.stables[1].push(Horse { ..older[4], look: older[4].look.dappled() })
  var forecast = Forecast(view)
  expect forecast.expected_back(view, :rival) == looks("bay 0, chestnut 2")
}

test "the forced dapple is only counted on a horse that comes back alone" {
  var forecast = Forecast(collectors())
  (herd, expected) = each(
    ("black 0, gray 0, bay 0", ""),
    ("black 0, chestnut 2, gray 0, bay 0", "chestnut 3"),
    ("black 0, chestnut 2, gray 0, bay 0, bay 5", "chestnut 2, bay 5"),
  )
  expect forecast.survivors(passed(herd), :coach(:usual)) == looks(expected)
}

test "a remembered horse that comes back alone gains one dapple, wherever its herd is now" {
  herd = named("bay 0, gray 0, black 0, chestnut 2", "Passed")
  turns_since = each(0..3)
  var view = View { ..collectors(), passed: [herd] + List.filled(turns_since, List<Horse>()) }
  for at in 0..turns_since { view.stables[at + 1].push(herd[at]) }
  var forecast = Forecast(view)
  expect forecast.expected_back(view, :coach(:usual)) == looks("chestnut 3")
}

test "a herd that has already come back isn't expected again" {
  view = View { ..collectors(), passed: [named("bay 1, bay 2, bay 3, bay 4, bay 5"), [], [], []] }
  var forecast = Forecast(view)
  expect forecast.expected_back(view, :rival).is_empty()
}

test "a remembered herd only loses horses to the painters who have yet to pick from it" {
  herd = named("bay 0, gray 0, black 0, chestnut 2", "Passed")
  (turns_since, expected) =
    each((0, "chestnut 2"), (1, "bay 0, chestnut 2"), (2, "bay 0, gray 0, chestnut 2"))
  view = View { ..collectors(), passed: [herd] + List.filled(turns_since, List<Horse>()) }
  var forecast = Forecast(view)
  expect forecast.expected_back(view, :rival) == looks(expected)
}

test "against gentle rivals, the first horse gains three dapples, if it's expected back" {
  var forecast = Forecast(collectors())
  (herd, expected) = each(
    ("chestnut 2, black 0, gray 0, bay 0", "chestnut 5"),
    ("chestnut 2, black 0, gray 0, bay 0, bay 5", "chestnut 5, bay 5"),
    ("bay 0, chestnut 2, gray 0, black 0", "chestnut 3"),
    ("bay 0, chestnut 2, gray 0, black 0, bay 5", "chestnut 2, bay 5"),
  )
  expect forecast.survivors(passed(herd), :coach(:gentle)) == looks(expected)
}

test "a remembered horse gains only two if the second gentle rival kept one from in front of it" {
  herd = named("gray 7, chestnut 2, bay 7, black 0", "Passed")
  (first_kept, second_kept, expected) = each((0, 2, "chestnut 5"), (2, 0, "chestnut 4"))
  var view = View { ..collectors(), passed: [herd, [], []] }
  view.stables[1].push(herd[first_kept])
  view.stables[2].push(herd[second_kept])
  var forecast = Forecast(view)
  expect forecast.expected_back(view, :coach(:gentle)) == looks(expected)
}
