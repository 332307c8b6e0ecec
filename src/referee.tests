// A plain model of the table, written from the rules. It shares no code with Game or Session.
import ./game { View }
import ./helpers { best_points }
import ./horses { Horse }
import ./moves { Move }
import ./rivals { Rival }
import ./styles { Style }

pub data Referee {
  style: Style,
  undealt: List<Horse>,
  herds: List<List<Horse>> = [[], [], [], []],
  stables: List<List<Horse>> = [[], [], [], []],
  handed_on: List<(Int, List<Horse>)> = [],  // Each herd passed this round, and the seat it left.
  // For each dapple of the game, its painter's seat and its horse.
  dappled: List<(Int, Text)> = [],
}

pub fn Referee.new(deck: [Horse], style: Style = :usual) -> Referee {
  var referee = Referee { style, undealt: deck }
  referee.deal()
  referee
}

fn Referee.deal(edit self) {
  @herds = @undealt[..40].chunks(10).map(herd => herd.sorted_by(horse => horse.look.sort_key()))
  @undealt.remove_range(0, 40)
  @handed_on.clear()
}

pub fn Referee.neighbor(self, seat: Int) -> Int {
  if @undealt.is_empty() { [3, 0, 1, 2][seat] } else { [1, 2, 3, 0][seat] }
}

// All that the rules let this seat know.
pub fn Referee.view(self, seat: Int) -> View {
  next = @neighbor(seat)
  across = @neighbor(next)
  View {
    herd: @herds[seat],
    passed: @handed_on.filter(((giver, _)) => giver == seat).map(((_, herd)) => herd),
    stables: [@stables[seat], @stables[next], @stables[across], @stables[@neighbor(across)]],
  }
}

// Plays the player's move, and goes on until the player has another choice to make.
pub fn Referee.play(edit self, move: Move) {
  @play_turn(move)
  if @herds[0].size > 1 { return }
  @play_turn(Move { keep: 0, dapple: none })
  if not @undealt.is_empty() { @deal() }
}

fn Referee.rivals_move(self, rival: Rival, seat: Int) -> Move {
  if @style is :usual { return rival.choose(@view(seat)) }
  scores = @herds[seat].map(horse => best_points(@stables[seat] + [horse]))
  var keep = 0
  for at, score in scores {
    if score > scores[keep] { keep = at }
  }

  Move { keep, dapple: List.filled_by(scores.size, at => Size(at)).first_where(at => at != keep) }
}

fn Referee.play_turn(edit self, players_move: Move) {
  moves = [players_move, @rivals_move(:mabel, 1), @rivals_move(:otto, 2), @rivals_move(:wren, 3)]
  held = @herds
  for seat, move in moves {
    var herd = held[seat]
    if move.dapple is some(at) {
      herd[at].look.dapples += 1
      @dappled.push((seat, herd[at].name))
    }

    @stables[seat].push(herd.remove(move.keep))
    @handed_on.push((seat, herd))
    @herds[@neighbor(seat)] = herd
  }
}
