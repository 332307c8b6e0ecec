// Gives the player the same memory that the rivals have.
import ./game { Game, View, seats }
import ./horses { Horse }
import ./layout { columns }
import ./returning { returning_herds }
import ./seating { painter_name, player }

// Says what the others did to a horse that has come back. It's empty for a horse that's new.
pub fn change_since_passed(horse: Horse, view: View) -> Text {
  remembered = view.passed.get(view.passed.size - seats) else return ""
  before = remembered.first_where(it => it.name == horse.name) else panic("it's the same herd")
  added = horse.look.dapples - before.look.dapples
  if added == 0 { "as you left it" } else { "gained {added.with_noun("dapple")}" }
}

// Lists the passed herds that will come back, soonest first, as the player last saw them.
pub fn herds_on_the_way(game: Game) -> Text {
  var sections = List<Text>()
  for herd in reverse returning_herds(game.view(player)) {
    holder = painter_name(game.seat_after(player, seats - herd.picks_left))
    heading = "With {holder}, and back in {herd.picks_left.with_noun("turn")}. As you left them:"
    rows = herd.horses.map(horse => row(horse))
    sections.push("{heading}\n{columns(rows)}")
  }

  if sections.is_empty() {
    "No herd that you've passed is on its way back."
  } else {
    sections.join("\n\n")
  }
}

fn row(horse: Horse) -> List<Text> { [horse.name, horse.look.label()] }
