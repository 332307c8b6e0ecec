import ./game { herd_size }
import ./helpers { named }

fn reply(line: Str, keeping: Size?) -> Reply {
  parse(line.bytes, named("bay 0, bay 1, bay 2"), keeping)
}

test reply {
  "a c", none    => :play(Move { keep: 0, dapple: 2 })
  "C A", none    => :play(Move { keep: 2, dapple: 0 })
  " b, a ", none => :play(Move { keep: 1, dapple: 0 })
  "b", none      => :keep(1)
  "c", 1         => :play(Move { keep: 1, dapple: 2 })
  "a c", 1       => :play(Move { keep: 0, dapple: 2 })
  "b", 1         => :mistake(:same_horse)
  "a a", none    => :mistake(:same_horse)
  "d", none      => :mistake(:no_such_horse)
  "a d", none    => :mistake(:no_such_horse)
  "", none       => :mistake(:not_understood)
  "1 2", none    => :mistake(:not_understood)
  "a b c", none  => :mistake(:not_understood)
  "é", none      => :mistake(:not_understood)
  "Help", none   => :command(:rules)
  "back", 1      => :command(:back)
  "ca", none     => :mistake(:not_understood)
  "t", none      => :command(:teams)
  "m", none      => :command(:memory)
  "q", none      => :mistake(:short_quit)
  "Q", 1         => :mistake(:short_quit)
  "q b", none    => :mistake(:no_such_horse)
  " Quit ", 1    => :command(:quit)
}

test "with two horses, one letter is a whole move" {
  expect parse("b", named("bay 0, bay 1"), none) == :play(Move { keep: 1, dapple: 0 })
}

test "each horse of a full herd is chosen by the letter that's shown for it" {
  herd = List.filled(herd_size, named("bay 0")[0])
  at = each(0..herd_size)
  expect parse("{letter(at)}", herd, none) == :keep(at)
}

test "no one or two keys end the game, or make a move unless one of them is a horse's letter" {
  herd = List.filled(each(2, 3, herd_size), named("bay 0")[0])
  keeping = Size.of(each(-1, 0))
  for first in ' '..='~' {
    for second in ' '..='~' {
      line = "{first}{second}"
      match parse(line, herd, keeping) {
        :command(command) => expect command != :quit
        :play(move) => {
          chosen = if keeping is none { move.keep } else { move.dapple else panic("no dapple") }
          expect line.replace(",", "").trim().lower_ascii() == "{letter(chosen)}"
          expect keeping is not none or herd.size == 2
        }
        :keep(_) | :mistake(_) => {}
      }
    }
  }
}
