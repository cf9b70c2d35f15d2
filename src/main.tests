// These tests run the real main on a simulated machine.
import server/scenarios { becomes_true, run_command, start_command }

fn with_program(scene: fn()) { scenarios.run(main, autostart: false, scene) }

// What a player might type, in or out of place.
table Line | text: Str {
  enter    | ""
  silent   | "s"
  confess  | "c"
  first    | "1"
  last     | "4"
  pact     | "pact b"
  warn     | "warn d"
  agree    | "yes"
  look     | "table"
  help     | "help"
  nonsense | "\u{1b}[2J pie"
}

test "whatever is typed, the game reaches a winner, in lines that fit the screen" (
  suspects: Headcount,
  seed: Int,
  lines: List<Line>,
) with scenarios {
  input = lines.map(line => "{line.text}\n").join("") + "s\nno\n".repeat(100)
  with_program(() => {
    run = run_command("--suspects {suspects} --seed {seed}", input: input)
    expect run.exit_code == 0 and run.stderr == ""
    expect run.stdout.count("=== Night") == 3 and run.stdout.count(" won, with ") == 1
    expect run.stdout.ends_with("\n") and run.stdout.is_ascii()
    expect run.stdout.lines().all(line => line.size < 80)
  })
}

test "each question is shown before its answer is read" with scenarios {
  with_program(() => {
    process = start_command("--seed 1")
    expect becomes_true(1s, () => process.stdout().ends_with("Press Enter to go on.\n"))
    process.type_text("\nno\nno\nno\n\n")  // Any pacts are turned down on the way.
    expect becomes_true(1s, () => process.stdout().ends_with("\nWhat do you do?\n"))
    process.type_text("quit\n")
    expect process.wait_for_exit(1s) == 0
  })
}

test "quitting, or running out of input, ends the game politely" with scenarios {
  with_program(() => {
    run = run_command("--seed 1", input: each("", "\n", "q\n", "\nquit\ns\n"))
    expect run.exit_code == 0 and run.stdout.ends_with("scullery window.\n")
  })
}

test "a refused move is explained, and doesn't use up the turn" with scenarios {
  with_program(() => {
    plain = run_command("--seed 1", input: "\nno\nno\nno\nc\n").stdout
    fumbled = run_command("--seed 1", input: "\nno\nno\nno\nyes\nc\n").stdout
    refusal = "Nobody has offered you a pact. What do you do?\n"
    expect plain.contains("You CONFESSED") and fumbled.count(refusal) == plain.count(refusal) + 1
    expect fumbled.replace(refusal, "") == plain.replace(refusal, "")
  })
}

test "the table seats three to six" with scenarios {
  with_program(() => {
    expect run_command("--suspects {each(3, 6)}").exit_code == 0
    expect run_command("--suspects {each(2, 7)}").exit_code == 2
  })
}
