// These tests run the real main on a simulated machine.
import server/scenarios { CommandResult, becomes_true, run_command, start_command }
import ./helpers { lines_too_wide }
import ./session { farewell }

fn with_tool(scene: fn()) { scenarios.run(main, autostart: false, scene) }

test "the game can be left by quitting or by ending the input" with scenarios {
  with_tool(() => {
    result = run_command(
      "--seed 1",
      input: each("quit\na b\n", "", "a\n", "a\nb\n", "a\nb\n ", "a\nb\nquit\n\n"),
    )
    expect result.exit_code == 0 and result.stderr == ""
    expect result.stdout.ends_with("{farewell}\n")
    expect not result.stdout.contains("turn 2")
  })
}

test "leaving lists the moves that were played, and no others" with scenarios {
  with_tool(() => {
    (typed, listed) = each(
      ("C,F\n", "cf"),
      ("c\nb\nb\nback\nc\nf\n\n", "cf"),
      ("c f\na\n", "cf"),
      ("c f\na\nb\n", "cf"),
      ("c f\na a\na j\nc\na\nd e\n", "cfde"),
      ("a b\n".repeat(8) + "b\n\nj a\n", "ababababababababbaja"),
    )
    result = run_command("--seed 7", input: typed + each("", "quit\na b\n"))
    expect result.exit_code == 0 and result.stderr == ""
    expect result.stdout.ends_with(
      "\nYou put down your brush. The game is left unfinished.\n"
        + "To go on from here, start it with these options:\n  --seed 7 --moves {listed}\n"
    )
  })
}

test "a game that's over has nothing to go on with" with scenarios {
  with_tool(() => {
    expect run_command("--seed 3", input: "a b\n".repeat(18)).stdout
      .ends_with("Otto wins with 57.\n")
  })
}

test "a blank line plays the waiting move, however lines end" with scenarios {
  with_tool(() => {
    result = run_command("--seed 1", input: each("a\nb\n \n", "a\r\nb\r\n\r\n", "a\nb\na b"))
    expect result.stdout.contains("turn 2")
  })
}

test "hitting q for a doesn't end the game" with scenarios {
  with_tool(() => {
    message = "To leave the game, type quit in full.\n"
    slipped = run_command("--seed 1", input: "q\na\nq\nb\nq\n\n").stdout
    expect slipped.count(message) == 3
    expect slipped.replace(message, "") == run_command("--seed 1", input: "a\nb\n\n").stdout
  })
}

test "each question is printed before its answer is read" with scenarios {
  with_tool(() => {
    process = start_command("", has_terminal: true)
    expect becomes_true(1s, () => process.terminal_output().contains("Keep which horse?"))
    process.type_text("a\n")
    expect becomes_true(1s, () => process.terminal_output().contains("Dapple which horse?"))
    process.type_text("b\n")
    expect becomes_true(1s, () => process.terminal_output().contains("Press Enter to pass"))
    process.type_text("quit\n")
    expect process.wait_for_exit(1s) == 0
  })
}

test "Ctrl-C prints the options to go on" with scenarios {
  with_tool(() => {
    process = start_command("--seed 7 --gentle", has_terminal: true)
    process.type_text("a b\n")
    expect becomes_true(1s, () => process.terminal_output().contains("turn 2"))
    process.signal(:int)
    expect process.wait_for_exit(1s) == 130
    expect process.terminal_output().trim_end().ends_with("  --seed 7 --gentle --moves ab")
  })
}

table Typed  | line: Str {
  whole_move | "a b"
  first      | "a"
  second     | "b"
  enter      | ""
  back       | "back"
  slip       | "q"
  command    | "memory"
}

test "at any question, Ctrl-C prints a line break and then just what quit prints" (
  lines: List<Typed>,
  unfinished: Typed,
) with scenarios {
  set_time_limit(120s)
  with_tool(() => {
    typed = lines.map(it => "{it.line}\n").join("")
    on_quitting = run_command("--seed 7 --gentle", input: "{typed}quit\n").stdout
    (game, leaving) = on_quitting.cut_text(farewell)
    process = start_command("--seed 7 --gentle")
    process.type_text("{typed}{unfinished.line}")
    expect becomes_true(1s, () => process.stdout() == game)
    if leaving is some(options) {
      process.signal(:int)
      expect process.wait_for_exit(1s) == 130
      expect process.stdout() == "{game}\n{farewell}{options}"
    } else {
      expect process.wait_for_exit(1s) == 0  // The game was played to its end.
    }

    expect process.stderr() == ""
  })
}

test "options" with scenarios {
  with_tool(() => {
    help = run_command("--help").stdout
    expect help.contains("--seed N")
      and help.contains("--moves LETTERS")
      and help.contains("--gentle")
    expect lines_too_wide(help) == []
    expect run_command("--seed x").exit_code == 2
  })
}

// All that's printed from the first heading that has this title.
fn from_heading(title: Str, output: Str) -> Text {
  (_, some(rest)) = output.cut_text("=== {title} ===") else panic("no such heading")
  "=== {title} ==={rest}"
}

test "--moves prints the opening, and goes on from the turn that it reaches" with scenarios {
  with_tool(() => {
    (letters, typed, title) = each(
      ("", "", "Round 1 of 2, turn 1 of 10"),
      ("cfabbada", "c f\na b\nb a\nd a\n", "Round 1 of 2, turn 5 of 10"),
      ("CFaBBada", "c f\na b\nb a\nd a\n", "Round 1 of 2, turn 5 of 10"),
      ("ab".repeat(8), "a b\n".repeat(8), "Round 1 of 2, turn 9 of 10"),
      ("ab".repeat(9), "a b\n".repeat(9), "Round 2 of 2, turn 1 of 10"),
      ("ab".repeat(17), "a b\n".repeat(17), "Round 2 of 2, turn 9 of 10"),
    )
    later = "memory\nb\n\nc\na\nd e\nquit\n"
    unbroken = run_command("--seed 7", input: typed + later).stdout
    (opening, _) = unbroken.cut_text("=== ")
    expect run_command("--seed 7 --moves={letters}", input: later)
      == CommandResult { exit_code: 0, stdout: opening + from_heading(title, unbroken) }
  })
}

test "--gentle may stand anywhere, and changes only the first line of the opening" with scenarios {
  with_tool(() => {
    options =
      each("--gentle --seed 7 --moves=", "--seed 7 --gentle --moves=", "--seed 7 --moves= --gentle")
    stdout = run_command("--seed 7").stdout.replace("(seed 7)", "(seed 7, gentle rivals)")
    expect run_command(options) == CommandResult { exit_code: 0, stdout }
  })
}

test "--gentle takes no value" with scenarios {
  with_tool(() => {
    result = run_command(each("--seed 7 --gentle yes", "--seed 7 --gentle=yes", "--gentle=true"))
    expect result.exit_code == 2 and result.stdout == ""
  })
}

test "the options that a gentle game prints take it up against gentle rivals" with scenarios {
  with_tool(() => {
    typed = "a b\n".repeat(5)
    options = "--seed 7 --gentle --moves ababababab"
    expect run_command("--gentle --seed 7", input: typed).stdout.ends_with("\n  {options}\n")

    later = "memory\n" + "b a\n".repeat(13)
    unbroken = run_command("--gentle --seed 7", input: typed + later).stdout
    (opening, _) = unbroken.cut_text("=== ")
    stdout = opening + from_heading("Round 1 of 2, turn 6 of 10", unbroken)
    expect run_command(options, input: later) == CommandResult { exit_code: 0, stdout }
  })
}

test "a wrong --moves prints only what's wrong" with scenarios {
  with_tool(() => {
    (options, message) = each(
      ("--moves ab", "--moves needs --seed"),
      ("--moves=", "--moves needs --seed"),
      ("--seed 7 --moves aba", "--moves has an odd length, and each move is two letters"),
      ("--seed 7 --moves a1", "--moves takes only letters"),
      ("--seed 7 --moves a,b", "--moves takes only letters"),
      ("--seed 7 --moves é", "--moves takes only letters"),
      ("--seed 7 --moves {"ab".repeat(18)}", "--moves takes at most 17 pairs of letters"),
      ("--seed 7 --moves aA", "move 1 of --moves isn't allowed on its turn"),
      ("--seed 7 --moves ka", "move 1 of --moves isn't allowed on its turn"),
      ("--seed 7 --moves ajaj", "move 2 of --moves isn't allowed on its turn"),
      ("--seed 7 --moves {"ab".repeat(16)}ad", "move 17 of --moves isn't allowed on its turn"),
    )
    result = run_command(options, input: "a b\n")
    expect result == CommandResult { exit_code: 2, stderr: "dapple: {message} (see --help)\n" }
    expect lines_too_wide(result.stderr) == []
  })
}

test "the coach doesn't keep the last chestnut in the hope of another" with scenarios {
  with_tool(() => {
    options = "--seed 1051 --moves feeagdgdecdabccabahagafdaeadadcaba"
    stdout = run_command(options, input: "advice\na b\n").stdout
    expect stdout.contains("The coach would play a b.") and stdout.ends_with("You win with 50!\n")
  })
}

const rules: [u8] = embed "rules.txt"
const transcripts = embed "transcripts/"  // Each has all that follows the opening rules.

// All that a game with these options prints, if it goes as this file has it.
fn whole_transcript(file: Str, options: Str) -> Text {
  (_, transcript) = transcripts.first_where(((name, _)) => name == file) else panic("no such file")
  (_, some(from_seed)) = options.cut_text("--seed ") else panic("a transcript needs a seed")
  (seed, _) = from_seed.cut(' ')
  rivals = if options.contains("--gentle") { ", gentle rivals" } else { "" }
  "DAPPLE AND PASS (seed {seed}{rivals})\n\n{rules.utf8_lossy()}\n{transcript.utf8_lossy()}"
}

test "the owner's transcripts are printed exactly" with scenarios {
  set_time_limit(120s)
  with_tool(() => {
    (file, options, typed) = each(
      // Typing a move, and leaving.
      ("slip.txt", "--seed 7", "c\nb\nb\nback\nc\nf\n\n"),
      ("teams_while_waiting.txt", "--seed 7", "a\nb\nteams\nquit\n"),
      (
        "refusals_and_short_commands.txt",
        "--seed 7",
        "q\n\nk\na a\ncf\nm\nc\nc\nQ\n\nf\ncf\na k\nC,F\r\nt\n?\nquit\n",
      ),
      ("ends_on_a_blank.txt", "--seed 7 --moves CFaB", "a\nb\n "),
      ("usual_two_turns.txt", "--seed 3", "a b\na b\nquit\n"),
      ("two_horses.txt", "--seed 7 --moves abababababababab", "b\n\nquit\n"),
      ("memory_after_resuming.txt", "--seed 7 --moves cfabbada", "memory\nc\na\nd e\nquit\n"),
      ("gentle_opening.txt", "--seed 7 --gentle", "quit\n"),
      (
        "gentle_longest_options.txt",
        "--seed -9223372036854775808 --gentle --moves ababababababababababababababababab",
        "quit\n",
      ),

      // The stables, and the end of the game.
      ("narrow_grid.txt", "--seed 3 --moves ababababababababababababababababab", "a b\n"),
      ("grid_that_fits.txt", "--seed 0 --moves abababababababababababababab", ""),
      ("own_win.txt", "--seed 1051 --moves feeagdgdecdabccabahagafdaeadadcaba", "a\n\n"),
      (
        "gentle_shared_win.txt",
        "--seed 51 --gentle --moves abiaabababbaababababiagabafaabbaab",
        "a b\nadvice\n",
      ),

      // The forced dapple. In the first, Flint can only join the player's bay 2s if left alone.
      ("five_troika.txt", "--seed 4 --moves jdidaeacaf", "e\nquit\n"),
      ("five_in_round_two.txt", "--seed 128 --moves jbbcabgcedebdacabadabfedfcec", "e\nquit\n"),
      ("five_with_gold.txt", "--seed 169 --moves jihfhfbdcd", "a\nquit\n"),
      (
        "six_five_four.txt",
        "--seed 7 --moves cfababab",
        "a\nb c\na\nmemory\nback\nb\nc\n\na\nquit\n",
      ),
      ("six_horses.txt", "--seed 4 --moves jdidaeac", "a\nquit\n"),

      // The gentle rivals' dapples. In the first, Bonnie can only come back as a bay 4 or a bay 5.
      ("gentle_top_row.txt", "--seed 1138 --gentle --moves hahagf", "a\nadvice\nquit\n"),
      (
        "gentle_five_and_four.txt",
        "--seed 37 --gentle --moves jagagcdadcdebccaabecfehgeacf",
        "a\nback\nb\nback\na b\na\nquit\n",
      ),
      ("gentle_marks.txt", "--seed 2 --gentle --moves gffaeaed", "memory\nplans\nquit\n"),

      // The coach.
      ("coach_on_turn_one.txt", "--seed 7", "advise\nrules\nplans\nadvice\nquit\n"),
      (
        "coach_at_each_question.txt",
        "--seed 7 --moves cfabbada",
        "advice\nc\nadvice\nd\nplans\nadvice\n\nquit\n",
      ),
      ("coach_with_five.txt", "--seed 4 --moves jdidaeacaf", "e\nadvice\nplans\nquit\n"),
      ("coach_with_both_hints.txt", "--seed 48 --moves fdifeheafd", "advice\nquit\n"),
      ("coach_with_four.txt", "--seed 12 --moves gaiaeabacdba", "memory\nplans\nadvice\nquit\n"),
      (
        "coach_in_round_two.txt",
        "--seed 13 --moves jaacacbccbcedaabbabihf",
        "ADVICE\n Plans \nquit\n",
      ),
      (
        "coach_at_the_end.txt",
        "--seed 22 --moves jhbagfcacbabdacabahihafhfedaabcbca",
        "plans\nadvice\nb\nadvice\na b\n",
      ),
      ("gentle_coach.txt", "--gentle --seed 4", "advice\nplans\nrules\nquit\n"),
      (
        "gentle_change_of_round.txt",
        "--seed 51 --gentle --moves abiaabababbaabab",
        "memory\nplans\na b\nmemory\nplans\nadvice\n",
      ),

      // What's out of reach. In the first, no herd has the black 0 that would go with Pickle.
      (
        "gentle_plans_out_of_reach.txt",
        "--seed 0 --gentle --moves ababababababababababababababab",
        "memory\nplans\nquit\n",
      ),
      (
        "plans_on_turns_three_and_four.txt",
        "--seed 5 --moves hgafeaaebacaabcabajhgf",
        "plans\nf e\nmemory\nplans\nquit\n",
      ),
      (
        "coach_at_a_dead_end.txt",
        "--seed 1051 --moves feeagdgdecdabccabahagafdaeadadcaba",
        "plans\nadvice\nquit\n",
      ),
      (
        "coach_within_reach.txt",
        "--seed 8 --moves jagaeaeffbdccbacbafbciadcabdabad",
        "memory\nplans\nadvice\nquit\n",
      ),

      // Whole games.
      (
        "gentle_game.txt",
        "--seed 7 --gentle",
        "a j\na i\na h\ng a\na f\na e\na d\nb c\na b\n"
          + "j a\nb i\ne h\nf g\na f\nd e\na d\na c\na b\n",
      ),
      ("gentle_game_of_a_b.txt", "--gentle --seed 3", "a b\n".repeat(18)),
      (
        "gentle_game_with_advice.txt",
        "--seed 12 --gentle",
        "g a\ne a\nadvice\ng\nd\n\ng d\ne a\nadvice\nb\na\n\na b\nb c\nb a\n"
          + "i c\nd b\ne a\nadvice\na\nb\n\nmemory\nteams\nc a\nc d\nd b\na b\na b\n",
      ),
    )
    stdout = whole_transcript(file, options)
    expect run_command(options, input: typed) == CommandResult { exit_code: 0, stdout }
  })
}

const readme: [u8] = embed "../README.md"

test "the first turn in README.md runs exactly as shown" with scenarios {
  with_tool(() => {
    parts = readme.utf8_lossy().split_text("```text\n").map(part => copy part)
    screens = parts[1..].map(part => copy part.cut_text("```").0)
    expect screens.size == 4
    expect run_command("--seed 4", input: "j\nb\n\n").stdout.contains(screens.join("\n"))
  })
}
