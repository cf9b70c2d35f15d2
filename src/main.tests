// These tests run the real main on a simulated machine. Those of a particular rule are with its
// other tests, as in pacts.tests and bluffs.tests, which use the helpers here.
import random
import server/scenarios { CommandResult, becomes_true, run_command, start_command }
import ./clues { Clue, Kind }
import ./game { Game, player }
import ./helpers { finish_night, random_move }
import ./scene { Move, View }
import ./screen
import ./story { Narrator }

// --- Running the program, typing at it and reading what it prints ---

fn with_machine(scene: fn()) { scenarios.run(main, autostart: false, scene) }

fn run_game(options: Str, input: Str = "") -> CommandResult {
  var result: CommandResult? = none
  with_machine(() => { result = run_command(options, input: input) })
  result else panic("the program never ran")
}

pub fn output_of(options: Str, input: Str) -> Text { run_game(options, input).stdout }

// Presses Enter to begin the game, and types these lines.
pub fn typed(lines: [Str]) -> Text { "\n{lines.join("\n")}\n" }

// The player stays silent, and says no to everybody. Whichever of the two is out of place is
// refused, which costs nothing.
pub const quiet: Text = "s\nno\n".repeat(100)

// What a player might type, in or out of place.
pub table Line | text: Str {
  enter        | ""
  silent       | "s"
  confess      | "c"
  first        | "1"
  last         | "4"
  pact         | "pact b"
  warn         | "warn d"
  demand       | "b c 2"
  agree        | "yes"
  look         | "table"
  help         | "help"
  nonsense     | "\u{1b}[2J pie"
}

pub fn anything(lines: [Line]) -> Text { lines.map(line => "{line.text}\n").join("") }

pub fn text_after(output: Str, marker: Str) -> Str {
  output.cut_text(marker).1 else panic("never printed: {marker}")
}

pub fn after_first_menu(output: Str) -> Text { text_after(output, "\nWhat do you do?\n") }

// --- Games that are played first with no terminal ---

fn spelled(move: Move, view: View, narrator: Narrator) -> Text {
  match move {
    :stay_silent => "s"
    :confess => "c"
    :surrender(clue) => "{1 + (view.hand.find(clue) else panic("not in the hand"))}"
    :propose(seat) => "pact {narrator.object(seat)}"
    :warn(seat) => "warn {narrator.object(seat)}"
    :blackmail(seat, price) => "blackmail {narrator.object(seat)} {price}"
    :reply(accepts) => if accepts { "yes" } else { "no" }
  }
}

// A night that was played with no terminal, and what to type to play it again.
data Rehearsal { input: Text, pocket: List<Clue>, showdown: List<View> }

// Plays a whole game at random.
fn rehearse(take game: Game, seed: Int) -> List<Rehearsal> {
  narrator = Narrator { rivals: game.rivals }
  var rng = random.new(seed)
  List.filled_by(3, number => {
    if number > 0 { game.start_next_night() }
    pocket = game.night.view(player).hand
    var input = "\n"
    finish_night(edit game, (edit now) => {
      view = now.night.view(player)
      move = random_move(view, edit rng)
      input.add("table\n{spelled(move, view, narrator)}\n")
      now.play(move)
    })

    showdown = game.night.scene.board.seats().map(seat => game.night.view(seat))
    Rehearsal { input, pocket, showdown }
  })
}

// --- Options and input ---

test "the table seats three to six" with scenarios {
  expect run_game("--suspects {each(3, 6)}").exit_code == 0
  expect run_game("--suspects {each(2, 7)}").exit_code == 2
}

test "a seed may be negative, but has to be a number" with scenarios {
  negative = run_game("--suspects 3 --seed -5")
  expect negative.exit_code == 0 and negative.stdout.starts_with("WHO CRACKS FIRST (game -5)\n")

  refused = run_game("--suspects 3 --seed pie")
  expect refused.exit_code == 2 and refused.stdout == "" and refused.stderr.contains("--seed")
}

test "whatever is typed, the game reaches a winner, in lines that fit the screen" (
  suspects: Headcount,
  seed: Int,
  lines: List<Line>,
) with scenarios {
  input = anything(lines) + quiet
  run = run_game("--suspects {suspects} --seed {seed}", input)
  expect run.exit_code == 0 and run.stderr == ""
  expect run.stdout.count("=== Night") == 3 and run.stdout.count(" won, with ") == 1
  expect run.stdout.ends_with("\n") and run.stdout.is_ascii()
  expect run.stdout.lines().all(line => line.size < 80)
}

test "each question is shown before its answer is read" with scenarios {
  with_machine(() => {
    process = start_command("--seed 1")
    expect becomes_true(1s, () => process.stdout().ends_with("Press Enter to go on.\n"))
    process.type_text("\nno\nno\nno\n\n")  // Any pacts are turned down on the way.
    expect becomes_true(1s, () => process.stdout().ends_with("\nWhat do you do?\n"))
    process.type_text("quit\n")
    expect process.wait_for_exit(1s) == 0
  })
}

test "quitting, or running out of input, ends the game politely" with scenarios {
  run = run_game("--seed 1", each("", "\n", "q\n", "\nquit\ns\n"))
  expect run.exit_code == 0 and run.stdout.ends_with("scullery window.\n")
}

test "help prints the rules again, and table shows four suspects by default" with scenarios {
  output = output_of("--seed 1", "help\ntable\n")
  expect output.count("All of you stole the pie") == 2
  expect output.lines().count(line => line.contains("nothing  sworn")) == 4
  expect not output.contains("=== Night")
}

const readme: [u8] = embed "../README.md"

test "the example in README.md runs as shown" with scenarios {
  section = text_after(readme.utf8() else panic("not text"), "## An example")
  options = text_after(section, "`tmp/main ").cut('`').0
  example = text_after(section, "```text\n").cut_text("```").0.lines()
  moves = example.filter_map(line => line.strip_prefix("> "))
  shown = example.filter(line => not line.starts_with("> ")).join("\n")
  expect not moves.is_empty() and output_of(options, typed(moves)).contains("\n{shown}\n")
}

// --- The player's turn ---

test "the case files come before an answer, the pocket before a pact, and both before paying"
    with scenarios {
  output = output_of("--suspects 6 --seed 1", quiet)
  pacts = output.count("Do you make a pact")
  demands = output.count("Do you pay")
  expect pacts > 0 and demands > 0
  expect output.count("In your pocket you have:") == 3 + pacts + demands
  expect output.count("  On file  ") == output.count("  s  stay silent") + demands
  for night in 1..=3 { expect output.count("=== Night {night} of 3") == 1 }
}

test "a refused move is explained, and doesn't use up the turn" with scenarios {
  plain = output_of("--seed 1", typed(["no", "no", "no", "c"]))
  fumbled = output_of("--seed 1", typed(["no", "no", "no", "yes", "c"]))
  refusal = "Nobody has offered you a pact. What do you do?\n"
  expect plain.contains("You CONFESSED") and fumbled.count(refusal) == plain.count(refusal) + 1
  expect fumbled.replace(refusal, "") == plain.replace(refusal, "")
}

test "after a long reason for a refusal, the question has a line of its own" with scenarios {
  expect output_of("--suspects 3 --seed 10", typed(["warn c", "warn e"])).ends_with("""
    Crumb is looking at you, so there's no time for another whisper.
    What do you do?
    You slipped out through the scullery window.

    """)
}

test "once the player has confessed, they're offered no plea, and can't confess again"
    with scenarios {
  rest = after_first_menu(output_of("--suspects 3 --seed 0", typed(["c", "c"])))
  expect rest.count("Crumb accused you") == 1 and rest.contains("""
    Crumb accused you again, and was reminded that he'd closed that case.
      Crumb raised the offer: 4 days off for a clue.
    """)
  expect rest.contains("\n  s  stay silent\n  1  ") and not rest.contains("\n  c  ")
  expect after_first_menu(rest)
    .starts_with("Your case is closed, so there's nothing left to confess. What do you do?\n")
}

// --- Deals and totals ---

// Returns the number just before this marker, as in "3 days off".
fn number_before(line: Str, marker: Str) -> Int? {
  (before, some(_)) = line.cut_text(marker) else return none
  words = before.words().list()
  words[words.size - 2].to_int()
}

// Reads the screen as a player with a pencil would, knowing nothing of the code.
test "every printed deal is the printed offer, the totals add up, and the fewest days wins" (
  suspects: Headcount,
  seed: Int,
  lines: List<Line>,
) with scenarios {
  input = anything(lines) + "yes\nb c 2\n1\n2\ns\n".repeat(100)
  output = output_of("--suspects {suspects} --seed {seed}", input)
  var days = Map<Text, Int>(), filed = Set<Text>(), totals = Map<Text, Int>()
  var leniency: Int? = none, plea: Int? = none, speaker = ""
  var price: Int? = none, payments = Map<(Text, Text), Int>(), refund = 0, victim = "", hush = 0
  for line in output.cut_text("=== Night 1").1?.lines() else [] {
    words = line.words().list()
    if line.starts_with("=== Night") {
      filed = Set()
      payments = Map()
    }

    if line.is_empty() { expect refund == 0 and hush == 0 }
    if line.starts_with("  Crumb") and line.contains(" off for a clue") {
      leniency = number_before(line, " off for a clue")
      plea = number_before(line, " for confessing")
    } else if line.contains(" TALKED, ") or line.contains(" CRACKED FIRST, ") {
      speaker = words[0].lower_ascii()
      expect number_before(line, " off.") == leniency
      days.get_or_insert(speaker, 0) -= leniency else panic("no offer was printed")
    } else if line.contains(" CONFESSED, ") {
      expect number_before(line, ". Case closed") == plea
      days.get_or_insert(words[0].lower_ascii(), 0) += plea else panic("no plea was printed")
    } else if line.starts_with("  The gang's price") {
      days.get_or_insert(speaker, 0) += number_before(line, ".") else panic("no price")
    } else if line.starts_with("  Crumb filed") {
      point = "{words[2].trim_suffix("'s").replace("your", "you")} {words[3]}"
      expect not filed.has(point)
      filed.add(point)
      victim = point.cut(' ').0.lower_ascii()
      refund = 2 * (payments.swap_remove((victim, speaker)) else 0)
      _ = payments.swap_remove((speaker, victim))
    } else if line.contains(" leaned toward ") {
      price = number_before(line, " of my dishes")
    } else if line.contains(" PAID ") {
      expect number_before(line, " to keep quiet") == price
      paid = price.take() else panic("no price was printed")
      payments[(words[0].lower_ascii(), words[2].lower_ascii())] = paid
      days.get_or_insert(words[0].lower_ascii(), 0) += paid
      days.get_or_insert(words[2].lower_ascii(), 0) -= paid
    } else if line.contains(" back double: ") {
      expect refund > 0 and number_before(line, ".") == refund
      days.get_or_insert(speaker, 0) += refund
      days.get_or_insert(victim, 0) -= refund
      refund = 0
    } else if line.contains("Crumb CONVICTED") {
      convict = words[6].trim_suffix(":")
      expect ["motive", "means", "opportunity"].all(kind => filed.has("{convict} {kind}"))
      days.get_or_insert(convict.lower_ascii(), 0) += 20
    } else if words is [name, "7", _, _, _, moved, _, total] and total.to_int() is some(number) {
      hush += moved.to_int() else panic("no Hush")
      totals[name.lower_ascii()] = number
    }
  }

  expect totals.size == suspects
  for name, total in totals { expect total == 3 * 7 + (days.get(name) else 0) }

  fewest = totals.values().min()
  ending = output.lines().first_where(line => line.contains(" won, with ")) else panic("no winner")
  days_off = number_before(ending, " off ===")
  expect (days_off.map(count => -count) else number_before(ending, " of dishes")) == fewest
  expect not ending.contains("-")
  for name, total in totals {
    expect ending.lower_ascii().contains(name) == (total == fewest)
  }
}

// --- Hidden hands ---

fn check_clues_shown(output: Str, night: Rehearsal, narrator: Narrator) {
  board = night.showdown[player].scene.board
  listed = night.pocket.map(clue => "  {narrator.clue(clue)}\n").join("")
  expect output.contains("You all swear to say nothing.\nIn your pocket you have:\n{listed}\n")
  expect output.lines().filter(line => line.starts_with("  Crumb filed")).join("\n")
    == board.deals.map(deal => "  Crumb filed {narrator.clue(deal.clue)}.").join("\n")

  for clue in clues.deck(board.headcount()).filter(clue => not night.pocket.has(clue)) {
    expect output.count(narrator.clue(clue)) == board.deals.count(deal => deal.clue == clue)
  }

  (during, some(after)) = output.cut_text("Over the sink") else panic("the night didn't close")
  expect not during.contains(" was holding ")
  for view in night.showdown[1..] {
    opening = "  {narrator.subject(view.seat)} was holding "
    line = after.lines().first_where(each => each.starts_with(opening)) else panic("left out")
    for kind in Kind.all {
      is_held = view.hand.any(clue => clue.about == player and clue.kind == kind)
      expect line.contains(kind.name) == is_held
    }
  }
}

test "the player is shown their own clues, and no others until they're filed or the night ends" (
  suspects: Headcount,
  seed: Int,
) with scenarios {
  game = Game.new(suspects, seed)
  narrator = Narrator { rivals: game.rivals }
  rehearsals = rehearse(game, seed)
  input = rehearsals.map(night => night.input).join("")
  output = output_of("--suspects {suspects} --seed {seed}", input)
  nights = output.split_text("=== Night").list()
  expect nights.size == 4 and output.contains(" won, with ")
  for at, night in rehearsals { check_clues_shown(nights[at + 1], night, narrator) }
}

// --- The end of a night, and the pause after it ---

test "the night ends in round 2 once every case is closed, and the reveal has no hunches"
    with scenarios {
  output = output_of("--suspects 3 --seed 7", typed(["c", "no", "no", "3"]))
  (round_1, some(round_2)) = output.cut_text("--- Round 2") else panic("no second round")
  expect round_1.contains("Clem CONFESSED") and not round_2.contains("--- Round 3")
  expect text_after(round_2, "Crumb CONVICTED Dudley: 20 days.\n\n").starts_with("""
    Crumb wheeled on Dudley. "Your turn, I believe."
      Crumb lowered the offer: 4 days off for a clue.
      Dudley brushed away a crumb, and said nothing.

    Crumb put on somebody else's hat, and went home. Over the sink, it came out:
      Clem was holding your opportunity.
      Dudley was holding your motive.

              Cook  Sentence  Gang  Leniency  Hush  Tonight  Total
      You        7         9     4        -4     0       16     16
      Clem       7         9     3       -11     0        8      8
      Dudley     7        20     4       -10     0       21     21
    """)
}

const pause = "Press Enter to go on.\n"

test "between nights, a move acts as Enter does, and quit leaves" with scenarios {
  options = "--suspects 3 --seed 10"
  night_1 = ["s", "no", "no", "s", "no", "s", "no", "s"]
  output = output_of(options, typed(night_1 + ["c"]))
  expect output == output_of(options, typed(night_1 + [""]))
  expect output.contains("{pause}\n=== Night 2 of 3: the treacle pie ===\n")
  expect not output.contains("You CONFESSED")

  run = run_game(options, typed(night_1 + ["quit"]))
  expect run.exit_code == 0
  expect run.stdout.split_text(pause).get(2) == "You slipped out through the scullery window.\n"
}

test "between nights, the table is the night that has ended, and Enter begins the next"
    with scenarios {
  night_1 = ["s", "no", "no", "s", "no", "s", "no", "s"]
  output = output_of("--suspects 3 --seed 10", typed(night_1 + ["table", ""]))
  expect output.split_text(pause).get(2) == """
               On file      Oath   Pact     Holds  Hush  Tonight  Total
      You      opportunity  free   -            4     0        7      7
      Clem     nothing      free   Elspeth      3     0        5      5
      Elspeth  nothing      sworn  Clem         4     0        7      7

      Caught bluffing: Elspeth once.
      Broke their word: nobody.


    """
  expect text_after(output, "=== Night 2").contains("""
    In your pocket you have:
      Clem's means (a borrowed ladder)
      Clem's opportunity (straw in the larder)
      Elspeth's means (a hollow hymn book)
      Elspeth's means (a greasy collection plate)
    """)
}

// Returns the last two columns of the table that has this heading, row by row.
fn tonight_and_total(output: Str, heading: Str) -> List<Text> {
  rows = text_after(output, heading).cut_text("\n\n").0.lines()
  rows.map(row => row.words().list().last_items(2).join(" "))
}

test "a table between any two nights shows how the first ended, and changes nothing" (
  suspects: Headcount,
  seed: Int,
) with scenarios {
  allows_blackmail = each(true, false)
  game = Game.new(suspects, seed, allows_blackmail)
  narrator = Narrator { rivals: game.rivals }
  rehearsals = rehearse(game, seed)
  option = if allows_blackmail { "" } else { " --no-blackmail" }
  command = "--suspects {suspects} --seed {seed}{option}"
  plain = output_of(command, rehearsals.map(night => night.input).join(""))
  input = rehearsals.map(night => "table\n{night.input}").join("")
  parts = output_of(command, input).split_text(pause).list()
  [opening, _, night_1, table_1, night_2, table_2, night_3] = parts else panic("not six pauses")
  expect [opening, night_1, night_2, night_3].join(pause) == plain

  for at, (night, shown) in [(night_1, table_1), (night_2, table_2)] {
    expect tonight_and_total(shown, "On file") == tonight_and_total(night, "Leniency")
    files = screen.case_files(narrator, rehearsals[at].showdown[player].scene)
    expect shown == "{files.flat_map(line => screen.wrap(line)).join("\n")}\n\n"
  }
}
