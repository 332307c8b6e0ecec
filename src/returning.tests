import ./game { herd_size }
import ./helpers { looks, named, several, view_of }

test "a remembered horse gains a dapple only if it comes back alone" {
  (others, expected) = each(
    ("gray 0, gray 0", ""),
    ("gray 0, gray 0, gray 0", "bay 3"),
    ("gray 0, gray 0, gray 0, gray 0", "bay 2"),
  )
  herd = named("{others}, bay 2", "Passed")
  turns_since = each(0..3)
  var view = View { ..view_of("black 0"), passed: [herd] + List.filled(turns_since, List<Horse>()) }
  for at in 0..turns_since { view.stables[at + 1].push(herd[at]) }
  expect could_come_back(view, :usual, 0).filter(it => it.coat == :bay) == looks(expected)
}

test "whatever gentle rivals keep, the first horse that's listed comes back just as counted" {
  left = named(several(each(4..herd_size), "bay 1"))
  var herd = copy left, view = View { ..view_of(""), passed: [left] }
  var counted = List<Horse>()
  for seat in 1..seats {
    listed = returning_herd(view, seat) else panic("the herd comes back")
    counted.push(as_returned(listed, 0, :gentle))
    keep = each(0..herd.size)
    view.stables[seat].push(herd[keep])
    view.passed.push([])
    herd = Move { keep, dapple: if keep == 0 { 1 } else { 0 } }.hand_on(herd)
  }

  expect counted.all(horse => herd.has(horse) or not is_in(herd, horse))
}
