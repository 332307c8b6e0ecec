// What keeping a horse would set up. All of it is worked out from a View, so it can't peek.
import ./game { View }
import ./horses { Coat, Look, looks_of }
import ./layout { columns }
import ./reach { Reach, can_be_sought }
import ./replies { letter }
import ./returning { could_come_back }
import ./scoring { points_added }
import ./styles { Style }

// A horse to look for, and what it would add to the player's stable.
data Plan { look: Look, points: Int, is_marked: Bool }

const plans_shown = 3

pub fn plans_table(view: View, style: Style) -> Text uses nothing {
  var rows: List<List<Text>> = [["", "horse", "", "would set up"]]
  for at, horse in view.herd {
    plans = best_plans(view, style, at).map(plan => plan.label())
    shown = if plans.is_empty() { "-" } else { plans.join(", ") }
    rows.push(["{letter(at)}", horse.name, horse.look.label(), shown])
  }

  "{columns(rows)}\n\nEach is a horse to look for, and what it would then add.\n"
    + "A ! marks one that you've seen, and that could come back to you."
}

fn Plan.label(self) -> Text {
  "{@look.label()} +{@points}{if @is_marked { "!" } else { "" }}"
}

// The best plans that keeping the horse at this position would set up.
fn best_plans(view: View, style: Style, keep: Size) -> List<Plan> {
  top_plans(all_plans(view, style, keep))
}

fn top_plans(plans: [Plan]) -> List<Plan> {
  claim result.size == min(plans.size, 3), every plan in result { plans.has(plan) }

  // No plan is passed over for one with fewer points.
  claim every plan in plans {
    result.has(plan) or every shown in result { shown.points >= plan.points }
  }

  plans
    .sorted_by(plan => (-plan.points, not plan.is_marked, plan.look.sort_key()))
    .first_items(plans_shown)
}

fn all_plans(view: View, style: Style, keep: Size) -> List<Plan> {
  spec without = looks_of(view.stables[0])
  spec with_kept = looks_of(view.stables[0] + [view.herd[keep]])
  claim every plan in result {
    plan.points == points_added(with_kept, plan.look)
      and plan.points > points_added(without, plan.look)
  }

  // Nobody is sent after a horse that can't exist, or that they know is gone.
  claim every plan in result { can_be_sought(plan.look, view, style, keep) }

  // No other plan is missed, however many dapples it has.
  claim every look: Look {
    if can_be_sought(look, view, style, keep)
        and look.dapples < Size.largest()
        and points_added(with_kept, look) returns later
        and points_added(without, look) returns sooner
        and later > sooner {
      result.any(plan => plan.look == look)
    }
  }

  now = looks_of(view.stables[0])
  after = looks_of(view.stables[0] + [view.herd[keep]])
  seen = could_come_back(view, style, keep)
  candidates(view, style, keep).filter_map(look => {
    points = points_added(after, look)
    if points <= points_added(now, look) { return none }
    Plan { look, points, is_marked: seen.has(look) }
  })
}

// The looks that might be plans. A horse with more dapples than these could team up with none of
// the player's, so what it adds doesn't depend on them.
fn candidates(view: View, style: Style, keep: Size) -> List<Look> {
  claim every look in result { can_be_sought(look, view, style, keep) }
  claim every look: Look {
    if can_be_sought(look, view, style, keep) and not result.has(look) {
      every horse in view.stables[0] + [view.herd[keep]] { horse.look.dapples + 1 < look.dapples }
    }
  }

  kept = view.herd[keep]
  dapples = (view.stables[0] + [kept]).map(horse => horse.look.dapples)
  most_dapples = dapples.max() else panic("a horse was kept")
  reach = Reach(view, style, keep)
  Coat.all.flat_map(coat => looks_up_to(most_dapples + 1, coat)).filter(look => reach.has(look))
}

fn looks_up_to(most_dapples: Size, coat: Coat) -> List<Look> {
  claim every look: Look {
    result.has(look) == (look.coat == coat and look.dapples <= most_dapples)
  }

  var looks = List<Look>()
  for dapples in 0..most_dapples + 1 { looks.push(Look { coat, dapples }) }
  looks
}
