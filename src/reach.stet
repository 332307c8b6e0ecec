// Which horses the player could still get. It's worked out from a View, so it can't peek.
import ./deck { card_count, fewest_dapples }
import ./game { View, herd_size, rounds, seats }
import ./horses { Coat, Look }
import ./returning { could_come_back }
import ./styles { Style }

// The horses that aren't ruled out. The coats are those whose cards aren't all in stables.
pub type Reach =
  | unlimited                                       // Nothing is ruled out.
  | any_card(coats: List<Coat>)                     // There are herds still to be seen.
  | only_from(coats: List<Coat>, seen: List<Look>)  // These are the last horses that could come.

// No card is gold 0, and there are 18 of a common coat and 4 of a rare one. From turn 4 of round 2,
// when the player has 13 horses, it has seen all that it could still get.
pub spec fn can_be_sought(look: Look, view: View, style: Style, keep: Size) -> Bool {
  stabled =
    view.stables[0] + view.stables[1] + view.stables[2] + view.stables[3] + [view.herd[keep]]
  cards = if look.coat is :pearl | :gold { 4 } else { 18 }
  look != Look { coat: :gold, dapples: 0 }
    and stabled.count(horse => horse.look.coat == look.coat) != cards
    and (view.stables[0].size < 13 or any seen in could_come_back(view, style, keep) {
      seen.coat == look.coat and seen.dapples <= look.dapples
    })
}

// What the player could still get, once it has kept the horse at this position.
pub fn Reach.new(view: View, style: Style, keep: Size) -> Reach {
  claim every look: Look { result.has(look) == can_be_sought(look, view, style, keep) }

  coats = Coat.all.filter(coat => not is_used_up(coat, view, keep))
  has_held_every_herd = view.stables[0].size >= (rounds - 1) * herd_size + seats - 1
  if not has_held_every_herd { return :any_card(coats) }
  :only_from(coats, could_come_back(view, style, keep))
}

pub fn Reach.has(self, look: Look) -> Bool {
  match self {
    :unlimited => true
    :any_card(coats) => could_exist(look, coats)
    :only_from(coats, seen) => could_exist(look, coats) and seen.any(it => could_become(it, look))
  }
}

fn could_exist(look: Look, coats: [Coat]) -> Bool {
  look.dapples >= fewest_dapples(look.coat) and coats.has(look.coat)
}

// A horse can gain dapples on its way, but never lose one.
fn could_become(now: Look, later: Look) -> Bool {
  now.coat == later.coat and now.dapples <= later.dapples
}

// Whether all the cards of this coat would be in stables, once the player kept this horse.
fn is_used_up(coat: Coat, view: View, keep: Size) -> Bool {
  stabled =
    view.stables[0] + view.stables[1] + view.stables[2] + view.stables[3] + [view.herd[keep]]
  stabled.count(horse => horse.look.coat == coat) == card_count(coat)
}
