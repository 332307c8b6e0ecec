// Gives the player the same memory that the rivals have.
import ./game { Game, View, seats }
import ./horses { Horse }
import ./standings { columns, painter_name, player }

// Says what the others did to a horse that has come back. It's empty for a horse that's new.
pub fn change_since_passed(horse: Horse, view: View) -> Text {
  remembered = view.passed.get(view.passed.size - seats) else return ""
  before = remembered.first_where(it => it.name == horse.name) else panic("it's the same herd")
  added = horse.look.dapples - before.look.dapples
  if added == 0 { "as you left it" } else { "gained {added.with_noun("dapple")}" }
}

// A herd on its way back to the painter who passed it. By default, it's just been passed.
pub data PassedHerd {
  horses: List<Horse>,  // Those that nobody has kept since, as they were left.
  picks_left: Size = seats - 1,
  was_first_shielded: Bool = false,  // The second painter kept a horse from in front of the first.
}

// What's left of the herd that a painter passed so many turns ago, unless it won't come back.
pub fn listed_in_memory(view: View, passes: Size) -> PassedHerd? {
  herd = try view.passed.get(view.passed.size - passes)
  if herd.size < seats { return none }

  // Stables are face up, so a painter can cross off each remembered horse that turns up in one.
  horses = herd.filter(horse => not view.stables.any(stable => is_in(stable, horse)))
  in_front = herd[..herd.find_where(horse => horses.has(horse)) else herd.size]
  PassedHerd {
    horses,
    picks_left: seats - passes,
    was_first_shielded: in_front.any(horse => is_in(view.stables[2], horse)),
  }
}

fn is_in(stable: [Horse], horse: Horse) -> Bool { stable.any(kept => kept.name == horse.name) }

// Lists the passed herds that will come back, soonest first, as the player last saw them.
pub fn herds_on_the_way(game: Game) -> Text {
  view = game.view(player)
  var sections = List<Text>()
  for passes in reverse 1..seats {
    herd = listed_in_memory(view, passes) else continue
    holder = painter_name(game.seat_after(player, passes))
    heading = "With {holder}, and back in {(seats - passes).with_noun("turn")}. As you left them:"
    rows = herd.horses.map(horse => row(horse))
    sections.push("{heading}\n{columns(rows)}")
  }

  if sections.is_empty() {
    "No herd that you've passed is on its way back."
  } else {
    sections.join("\n\n")
  }
}

fn row(horse: Horse) -> List<Text> { [horse.name, horse.look.label()] }
