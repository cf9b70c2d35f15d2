// The rules of blackmail, and what the player sees of them. The computer suspects' judgment is
// tested in paying.tests, and a demand that isn't made good in bluffs.tests.
import server/scenarios
import ./clues { Seat }
import ./game { Game, player }
import ./helpers { circle_night, close_case_of_seat_1, clue, dealt_night, keep_silent_until }
import ./main { after_first_menu, output_of, quiet, text_after, typed }
import ./night { Night, with_offer }
import ./scene { Move, Refusal }
import ./screen
import ./story { Narrator }

const narrator = Narrator { rivals: [:clem, :elspeth] }
pub const clem: Seat = 1
pub const elspeth: Seat = 2

// The first question of a game with Clem and Elspeth. The tests fix their moves from here on,
// whatever they would have chosen.
pub fn first_question() -> Night {
  game = Game.new(3, 10)
  expect game.rivals == narrator.rivals and game.night.scene.mover() == player
  game.night
}

// Makes the moves, and returns what's told of them, up to Crumb's next question.
pub fn told(edit night: Night, moves: [Move]) -> List<Text> {
  var lines = List<Text>()
  from = night.scene.events.size
  for move in moves { night.play(move) }
  for at in from..night.scene.events.size {
    if night.scene.events[at] is not :asked(_) { lines.append(narrator.tell(night.scene, at)) }
  }

  lines
}

// Surrenders the mover's first clue about this suspect that Crumb still wants.
pub fn inform_on(night: Night, victim: Seat) -> Move {
  moves = night.view(night.scene.mover()).legal_moves()
  moves.first_where(move => move is :surrender(clue) and clue.about == victim) else panic("no clue")
}

// Reads each suspect's Hush and Tonight from the case files.
pub fn hush_and_tonight(night: Night) -> List<Text> {
  rows = screen.case_files(narrator, night.scene)[1..4]
  rows.map(row => row.words().list().last_items(3)[..2].join(" "))
}

pub fn record(night: Night) -> Text { screen.case_files(narrator, night.scene)[5..].join("\n") }

fn terms_for_clems_means(night: Night) -> Text {
  menu = screen.menu(narrator, night.view(player)).join("\n")
  rest = menu.cut_text("Clem's means (a borrowed ladder)").1 else panic("not in the menu")
  rest.lines()[0].trim()
}

fn after_clem_pays() -> Night {
  var night = first_question()
  expect told(edit night, [:blackmail(clem, 3), :reply(true)])[1]
    == "  Clem PAID you 3 days to keep quiet."
  night
}

// --- Making a demand ---

test "a demand has to be replied to, and uses up the whisper" {
  var night = circle_night()
  keep_silent_until(edit night, 0)
  question = night.scene.question
  expect night.play(:blackmail(each(0, 3), 1)) fails Refusal.no_such_suspect
  night.play(:blackmail(1, 5))
  expect night.scene.mover() == 1 and night.scene.board.days(1) == 7
  expect night.play(each(:stay_silent, :blackmail(2, 1))) fails Refusal.pay_or_refuse_first

  pays = each(true, false)
  night.play(:reply(pays))
  expect night.scene.board.days(1) == if pays { 12 } else { 7 }
  expect night.scene.mover() == 0 and night.scene.question == question
  expect not night.scene.board.has_pact(0)
  expect night.play(each(:warn(2), :propose(2), :blackmail(2, 1))) fails Refusal.already_whispered
}

test "a demand that isn't understood changes nothing, and one that is uses up the whisper"
    with scenarios {
  options = "--suspects 3 --seed 10"
  plain = after_first_menu(output_of(options, typed(["b c 1", "warn Elspeth"])))
  expect plain.starts_with(`  You leaned toward Clem: "Wash 1 day of my dishes, or I talk."`)
  reply = plain.lines()[1]
  expect reply == "  Clem PAID you 1 day to keep quiet." or reply == "  Clem refused to pay."
  expect plain.contains("\nCrumb is looking at you, so there's no time for another whisper.")

  fumble = each("Clem 0", "Clem 7", "Clem", "Clem two", "Basil 3")
  fumbled = output_of(options, typed(["blackmail {fumble}", "b c 1", "warn Elspeth"]))
  expect after_first_menu(fumbled)
    == "That's not one of your choices. Press Enter to see them, or type help.\n{plain}"
}

test "each suspect can be blackmailed once a night by each other, and still make a pact" {
  var night = circle_night()
  keep_silent_until(edit night, 0)
  for move in [Move.blackmail(1, 2), :reply(each(true, false)), :stay_silent] { night.play(move) }
  keep_silent_until(edit night, 2)
  for move in [Move.blackmail(1, 2), :reply(true), :stay_silent] { night.play(move) }
  keep_silent_until(edit night, 0)
  expect night.play(:blackmail(1, 1)) fails Refusal.already_blackmailed
  expect night.play(each(:blackmail(2, 1), :propose(1))) succeeds
}

test "the player can't blackmail Clem twice in a night" with scenarios {
  output = output_of("--suspects 3 --seed 10", typed(["b c 1", "s", "no", "no", "b c 1"]))
  expect output.ends_with("""
    You've tried that on them already tonight. What do you do?
    You slipped out through the scullery window.

    """)
}

test "a partner can't be blackmailed for as long as the pact lasts" {
  var night = circle_night()
  keep_silent_until(edit night, 0)
  for move in [Move.propose(1), :reply(true), :stay_silent] { night.play(move) }
  keep_silent_until(edit night, 0)
  expect night.play(:blackmail(1, 3)) fails Refusal.other_is_partner
  night.play(:surrender(clue(1, :means)))
  expect night.play(:blackmail(0, 3)) succeeds
}

test "a suspect whose case is closed can't be blackmailed, but can blackmail" (seed: Int) {
  var night = circle_night(seed)
  close_case_of_seat_1(edit night, each(true, false))
  var other = copy night
  keep_silent_until(edit night, 2)
  expect night.play(:blackmail(1, 3)) fails Refusal.case_is_closed
  keep_silent_until(edit other, 1)
  expect other.play(:blackmail(2, 3)) succeeds
}

test "a convict can blackmail a player whose pocket is empty, and be paid" with scenarios {
  output = output_of("--suspects 3 --seed 121", typed(["1", "1", "1", "1", "yes"]))
  demand = text_after(text_after(output, "Crumb CONVICTED Clem"), "Clem leaned toward you")
  rest = text_after(demand, "\nYour pocket is empty.\n\nDo you pay Clem 3 days? (yes or no)\n")
  expect text_after(rest, "Hush  Tonight  Total\n  ").starts_with("""
    You    motive, opportunity  free  -          0     3        1      1
      Basil  means                free  Clem       3     0        1      1
      Clem   CONVICTED            free  Basil      3    -3       19     19

      You bought Clem's silence for 3 days.
    """)
}

// --- Paying and repaying ---

test "the player pays only if they said yes, and is asked about every demand" with scenarios {
  reply = each("yes", "no")
  output = output_of("--suspects 6 --seed 1", "s\n{reply}\n".repeat(100))
  demands = output.count("leaned toward you")
  expect demands > 0 and output.count("Do you pay") == demands
  expect output.count("You PAID") == if reply == "yes" { demands } else { 0 }
  expect output.count("You refused to pay") == if reply == "no" { demands } else { 0 }
}

test "Clem pays, and the days stay his when he confesses" {
  var night = after_clem_pays()
  expect hush_and_tonight(night) == ["-3 4", "3 10", "0 7"]
  expect night.scene.board.standings.all(standing => standing.is_sworn)
  expect told(edit night, [:stay_silent]) == ["  You said nothing."]

  keep_silent_until(edit night, clem)
  night = with_offer(night, 3, 9)
  night.play(:confess)
  expect hush_and_tonight(night) == ["-3 4", "3 19", "0 7"]
  expect record(night).starts_with("  Clem bought your silence for 3 days.\n")
}

test "informing on Clem after he has paid costs double, once" {
  var night = after_clem_pays()
  expect terms_for_clems_means(night) == "-2, gang +4, repay +6"
  expect told(edit night, [inform_on(night, clem)]) == [
    "  You CRACKED FIRST, and got 2 days off.",
    "  Crumb filed Clem's means (a borrowed ladder).",
    "  The gang's price for that: 4 days.",
    "  You had been paid to keep quiet, and paid Clem back double: 6 days.",
    "  That freed Clem to talk.",
  ]
  expect hush_and_tonight(night) == ["3 12", "-3 4", "0 7"] and night.scene.mover() == clem

  keep_silent_until(edit night, player)
  night = with_offer(night, 1, 9)
  expect told(edit night, [inform_on(night, clem)]).size == 2
  expect hush_and_tonight(night) == ["3 11", "-3 4", "0 7"]
  expect record(night) == "  Caught bluffing: nobody.\n  Broke their word: you once."
}

test "a clue that breaks both a pact and a bought silence costs both, and is one broken word" {
  var night = after_clem_pays()
  night.play(:stay_silent)
  keep_silent_until(edit night, player)
  for move in [Move.propose(clem), :reply(true)] { night.play(move) }
  night = with_offer(night, 2, 9)
  expect terms_for_clems_means(night) == "-2, gang +7, repay +6"

  night.play(inform_on(night, clem))
  expect hush_and_tonight(night) == ["3 15", "-3 4", "0 7"]
  expect record(night) == "  Caught bluffing: nobody.\n  Broke their word: you once."
}

test "if Clem pays and then informs first, the player keeps the days and may talk" {
  var night = after_clem_pays()
  keep_silent_until(edit night, clem)
  night.play(inform_on(night, player))
  night = with_offer(night, 4, 9)
  expect night.scene.mover() == player and terms_for_clems_means(night) == "-4"

  night.play(inform_on(night, clem))
  expect hush_and_tonight(night)[player] == "-3 0"
  expect record(night) == "  Caught bluffing: nobody.\n  Broke their word: nobody."
}

// --- A game without blackmail ---

test "a night without blackmail refuses it" {
  var night = dealt_night(3, 1, allows_blackmail: false)
  keep_silent_until(edit night, 0)
  expect night.play(:blackmail(1, 3)) fails Refusal.no_blackmail
}

test "with --no-blackmail, there's no sign of it, and it can't be typed" with scenarios {
  output = output_of("--no-blackmail --suspects 3 --seed 18", quiet)
  expect not output.contains("Hush") and not output.contains("blackmail")
  expect not output.contains("Likely to pay")
  expect output.ends_with("""
    === Dudley won, with 4 days off ===
    You have 61 days to think about it. The sink is that way.

    """)

  demand = each("blackmail Agatha 3", "b d 3")
  fumbled = output_of("--no-blackmail --suspects 3 --seed 18", typed(["no", demand]))
  expect fumbled.ends_with("""
    What do you do?
    That's not one of your choices. Press Enter to see them, or type help.
    You slipped out through the scullery window.

    """)
}
