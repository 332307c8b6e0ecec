// Advises the player on a move. Like a rival, the coach is given a View and never the Game, so it
// has nothing to peek at.
import ./game { View }
import ./hints { keep_hint }
import ./moves { Move, allowed_moves }
import ./questions { dapple_headings, dapple_hints }
import ./replies { letter }
import ./rivals { Rival }
import ./styles { Style }

// Otto's move in the player's seat, among those that keep any horse that's been chosen. He's given
// the coach's outlook in place of his own.
pub fn advised_move(view: View, style: Style, kept: Size?) -> Move uses nothing {
  claim result.is_allowed(view.herd)
  claim if kept is some(keep) { result.keep == keep }

  moves = allowed_moves(view.herd).filter(move => kept is none or kept == move.keep)
  Rival.otto.best_move(moves, view, :coach(style))
}

// The coach's move, with the hints that the questions show for it.
pub fn advice(view: View, style: Style, neighbor: Str, kept: Size?) -> Text uses nothing {
  move = advised_move(view, style, kept)
  (keep, dapple) = (move.keep, move.target())
  horse = view.herd[keep]
  painted = view.herd[dapple]
  points = keep_hint(view, keep).for_player
  subject = if kept is none { "The coach" } else { "With {horse.name} kept, the coach" }
  var lines: List<Text> = [
    "{subject} would play {letter(keep)} {letter(dapple)}.",
    "  Keep {horse.label_with_gain(points)}.",
    "  Dapple {painted.name} (to {painted.look.dappled().label()}).",
  ]

  // With two horses left, there's no dapple question.
  if view.herd.size > 2 {
    headings = dapple_headings(view, neighbor)
    for column, hint in dapple_hints(view, style, keep, dapple) {
      if hint != "-" { lines.push("    {headings[column]}: {hint}") }
    }
  }

  lines.join("\n")
}
