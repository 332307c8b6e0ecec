// What keeping a horse would set up. All of it is worked out from a View, so it can't peek.
import ./deck { card_count, fewest_dapples }
import ./game { View, seats }
import ./hints { after_passes }
import ./horses { Coat, Horse, Look, looks_of }
import ./questions { comes_back }
import ./recollection { listed_in_memory }
import ./replies { letter }
import ./scoring { points_added }
import ./standings { columns }

// A horse to look for, and what it would add to the player's stable.
data Plan { look: Look, points: Int, is_marked: Bool }

const plans_shown = 3

pub fn plans_table(view: View) -> Text uses nothing {
  var rows: List<List<Text>> = [["", "horse", "", "would set up"]]
  for at, horse in view.herd {
    plans = best_plans(view, at).map(plan => plan.label())
    shown = if plans.is_empty() { "-" } else { plans.join(", ") }
    rows.push(["{letter(at)}", horse.name, horse.look.label(), shown])
  }

  "{columns(rows)}\n\nEach is a horse to look for, and what it would then add.\n"
    + "A ! marks one that you've seen, and that could come back to you."
}

fn Plan.label(self) -> Text {
  "{@look.label()} +{@points}{if @is_marked { "!" } else { "" }}"
}

// The best plans that keeping the horse at this position would set up.
fn best_plans(view: View, keep: Size) -> List<Plan> {
  now = looks_of(view.stables[0])
  after = looks_of(view.stables[0] + [view.herd[keep]])
  seen = could_come_back(view, keep)
  plans = candidates(view, keep).filter_map(look => {
    points = points_added(after, look)
    if points <= points_added(now, look) { return none }
    Plan { look, points, is_marked: seen.has(look) }
  })

  plans
    .sorted_by(plan => (-plan.points, not plan.is_marked, plan.look.sort_key()))
    .first_items(plans_shown)
}

// The looks that might be plans. A horse with more dapples than these could team up with none of
// the player's, so what it adds doesn't depend on them.
fn candidates(view: View, keep: Size) -> List<Look> {
  kept = view.herd[keep]
  var most_dapples = kept.look.dapples
  for horse in view.stables[0] { most_dapples = max(most_dapples, horse.look.dapples) }
  var looks = List<Look>()
  for coat in Coat.all {
    if is_used_up(coat, view, kept) { continue }
    for dapples in fewest_dapples(coat)..=most_dapples + 1 { looks.push(Look { coat, dapples }) }
  }

  looks
}

// Whether all the cards of this coat would be in stables, once the player kept this horse.
fn is_used_up(coat: Coat, view: View, kept: Horse) -> Bool {
  stabled = view.stables.flat_map(stable => copy stable) + [kept]
  stabled.count(horse => horse.look.coat == coat) == card_count(coat)
}

// How the rest of this herd, and the horses that `memory` lists, could come back to the player.
fn could_come_back(view: View, keep: Size) -> List<Look> {
  var looks = List<Look>()
  if comes_back(view.herd) {
    for at in 0..view.herd.size {
      if at != keep { looks.push(after_passes(view.herd, at, seats).look) }
    }
  }

  for passes in 1..seats {
    herd = listed_in_memory(view, passes) else continue
    for at in 0..herd.size { looks.push(after_passes(herd, at, seats - passes).look) }
  }

  looks
}
