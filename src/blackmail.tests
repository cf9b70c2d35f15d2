// What the player sees of blackmail, from the first question of a game with Clem and Elspeth. The
// others' moves are fixed here, whatever they would have chosen.
import ./clues { Seat }
import ./game { Game, player }
import ./helpers { keep_silent_until }
import ./night { Night, with_offer }
import ./scene { Move }
import ./screen
import ./story { Narrator }

const narrator = Narrator { rivals: [:clem, :elspeth] }
pub const clem: Seat = 1
pub const elspeth: Seat = 2

pub fn first_question() -> Night {
  game = Game.new(3, 10)
  expect game.rivals == narrator.rivals and game.night.scene.mover() == player
  game.night
}

// Makes the moves, and returns what's told of them, up to Crumb's next question.
pub fn told(edit night: Night, moves: [Move]) -> List<Text> {
  var lines = List<Text>()
  from = night.scene.events.size
  for move in moves { night.play(move) }
  for at in from..night.scene.events.size {
    if night.scene.events[at] is not :asked(_) { lines.append(narrator.tell(night.scene, at)) }
  }

  lines
}

// Surrenders the mover's first clue about this suspect that Crumb still wants.
pub fn inform_on(night: Night, victim: Seat) -> Move {
  moves = night.view(night.scene.mover()).legal_moves()
  moves.first_where(move => move is :surrender(clue) and clue.about == victim) else panic("no clue")
}

// Reads each suspect's Hush and Tonight from the case files.
pub fn hush_and_tonight(night: Night) -> List<Text> {
  rows = screen.case_files(narrator, night.scene)[1..4]
  rows.map(row => row.words().list().last_items(3)[..2].join(" "))
}

pub fn record(night: Night) -> Text { screen.case_files(narrator, night.scene)[5..].join("\n") }

fn terms_for_clems_means(night: Night) -> Text {
  menu = screen.menu(narrator, night.view(player)).join("\n")
  rest = menu.cut_text("Clem's means (a borrowed ladder)").1 else panic("not in the menu")
  rest.lines()[0].trim()
}

fn after_clem_pays() -> Night {
  var night = first_question()
  expect told(edit night, [:blackmail(clem, 3), :reply(true)])[1]
    == "  Clem PAID you 3 days to keep quiet."
  night
}

test "Clem pays, and the days stay his when he confesses" {
  var night = after_clem_pays()
  expect hush_and_tonight(night) == ["-3 4", "3 10", "0 7"]
  expect night.scene.board.standings.all(standing => standing.is_sworn)
  expect told(edit night, [:stay_silent]) == ["  You said nothing."]

  keep_silent_until(edit night, clem)
  night = with_offer(night, 3, 9)
  night.play(:confess)
  expect hush_and_tonight(night) == ["-3 4", "3 19", "0 7"]
  expect record(night).starts_with("  Clem bought your silence for 3 days.\n")
}

test "informing on Clem after he has paid costs double, once" {
  var night = after_clem_pays()
  expect terms_for_clems_means(night) == "-2, gang +4, repay +6"
  expect told(edit night, [inform_on(night, clem)]) == [
    "  You CRACKED FIRST, and got 2 days off.",
    "  Crumb filed Clem's means (a borrowed ladder).",
    "  The gang's price for that: 4 days.",
    "  You had been paid to keep quiet, and paid Clem back double: 6 days.",
    "  That freed Clem to talk.",
  ]
  expect hush_and_tonight(night) == ["3 12", "-3 4", "0 7"] and night.scene.mover() == clem

  keep_silent_until(edit night, player)
  night = with_offer(night, 1, 9)
  expect told(edit night, [inform_on(night, clem)]).size == 2
  expect hush_and_tonight(night) == ["3 11", "-3 4", "0 7"]
  expect record(night) == "  Caught bluffing: nobody.\n  Broke their word: you once."
}

test "a clue that breaks both a pact and a bought silence costs both, and is one broken word" {
  var night = after_clem_pays()
  night.play(:stay_silent)
  keep_silent_until(edit night, player)
  for move in [Move.propose(clem), :reply(true)] { night.play(move) }
  night = with_offer(night, 2, 9)
  expect terms_for_clems_means(night) == "-2, gang +7, repay +6"

  night.play(inform_on(night, clem))
  expect hush_and_tonight(night) == ["3 15", "-3 4", "0 7"]
  expect record(night) == "  Caught bluffing: nobody.\n  Broke their word: you once."
}

test "if Clem pays and then informs first, the player keeps the days and may talk" {
  var night = after_clem_pays()
  keep_silent_until(edit night, clem)
  night.play(inform_on(night, player))
  night = with_offer(night, 4, 9)
  expect night.scene.mover() == player and terms_for_clems_means(night) == "-4"

  night.play(inform_on(night, clem))
  expect hush_and_tonight(night)[player] == "-3 0"
  expect record(night) == "  Caught bluffing: nobody.\n  Broke their word: nobody."
}
