import ./game { herd_size }
import ./helpers { named }

fn reply(line: Str, chosen: Choice) -> Reply {
  parse(line.bytes, named("bay 0, bay 1, bay 2"), chosen)
}

test reply {
  "a c", :nothing        => :play(Move { keep: 0, dapple: 2 })
  "C A", :nothing        => :play(Move { keep: 2, dapple: 0 })
  " b, a ", :nothing     => :play(Move { keep: 1, dapple: 0 })
  "b", :nothing          => :choose(:keeping(1))
  "c", :keeping(1)       => :choose(:waiting(Move { keep: 1, dapple: 2 }))
  "a c", :keeping(1)     => :play(Move { keep: 0, dapple: 2 })
  "b", :keeping(1)       => :mistake(:same_horse)
  "a a", :nothing        => :mistake(:same_horse)
  "d", :nothing          => :mistake(:no_such_horse)
  "a d", :nothing        => :mistake(:no_such_horse)
  "", :nothing           => :mistake(:not_understood)
  "", :keeping(1)        => :mistake(:not_understood)
  "1 2", :nothing        => :mistake(:not_understood)
  "a b c", :nothing      => :mistake(:not_understood)
  "é", :nothing          => :mistake(:not_understood)
  "Help", :nothing       => :command(:rules)
  "back", :keeping(1)    => :command(:back)
  "ca", :nothing         => :mistake(:not_understood)
  "t", :nothing          => :command(:teams)
  "m", :nothing          => :command(:memory)
  "ADVICE", :nothing     => :command(:advice)
  "advise", :nothing     => :mistake(:not_understood)
  " Plans ", :keeping(1) => :command(:plans)
  "p", :nothing          => :mistake(:no_such_horse)
  "q", :nothing          => :mistake(:short_quit)
  "Q", :keeping(1)       => :mistake(:short_quit)
  "q b", :nothing        => :mistake(:no_such_horse)
  " Quit ", :keeping(1)  => :command(:quit)
}

fn reply_while_waiting(line: Str) -> Reply { reply(line, :waiting(Move { keep: 1, dapple: 2 })) }

test reply_while_waiting {
  ""       => :play(Move { keep: 1, dapple: 2 })
  " \t "   => :play(Move { keep: 1, dapple: 2 })
  "C,a"    => :play(Move { keep: 2, dapple: 0 })
  "a a"    => :mistake(:same_horse)
  "a d"    => :mistake(:no_such_horse)
  "back"   => :command(:back)
  "t"      => :command(:teams)
  "m"      => :command(:memory)
  "?"      => :command(:rules)
  "advice" => :command(:advice)
  "plans"  => :command(:plans)
  "quit"   => :command(:quit)
  "q"      => :mistake(:short_quit)
  "a"      => :mistake(:not_confirmed)
  "b"      => :mistake(:not_confirmed)
  "z"      => :mistake(:not_confirmed)
  ","      => :mistake(:not_confirmed)
  "ca"     => :mistake(:not_confirmed)
  "1 2"    => :mistake(:not_confirmed)
  "a b c"  => :mistake(:not_confirmed)
  "yes"    => :mistake(:not_confirmed)
}

test "with two horses, one letter chooses a whole move, which waits" {
  expect parse("b", named("bay 0, bay 1"), :nothing)
    == :choose(:waiting(Move { keep: 1, dapple: 0 }))
}

test "each horse of a full herd is chosen by the letter that's shown for it" {
  herd = List.filled(herd_size, named("bay 0")[0])
  at = each(0..herd_size)
  expect parse("{letter(at)}", herd, :nothing) == :choose(:keeping(at))
}

test "no one or two keys end the game or play a move, but for blanks while one is waiting" {
  herd = List.filled(each(2, 3, herd_size), named("bay 0")[0])
  chosen = each(Choice.nothing, :keeping(0), :waiting(Move { keep: 0, dapple: 1 }))
  for first in ' '..='~' {
    for second in ' '..='~' {
      line = "{first}{second}"
      match parse(line, herd, chosen) {
        :command(command) => expect command != :quit
        :play(move) => expect line == "  " and chosen == :waiting(move)
        :choose(:waiting(move)) => {
          at = if chosen is :nothing { move.keep } else { move.target() }
          expect line.replace(",", "").trim().lower_ascii() == "{letter(at)}"
          expect chosen is :keeping(_) or (chosen is :nothing and herd.size == 2)
        }
        :choose(_) | :mistake(_) => {}
      }
    }
  }
}
