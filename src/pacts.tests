// Pacts: their rules, what the player sees of them, and how the computer suspects treat them.
import server/scenarios
import ./cast { Character }
import ./clues { Headcount }
import ./computer { choice }
import ./helpers { circle_night, clue, dealt_night, keep_silent_until, movers_view, random_night }
import ./main { output_of, quiet, text_after, typed }
import ./night { with_offer }
import ./scene { Move, PastNight, Refusal, View }

// --- Making and breaking one ---

test "a proposal has to be replied to, and then the same question stands" {
  var night = circle_night()
  keep_silent_until(edit night, 0)
  question = night.scene.question
  expect night.play(:reply(true)) fails Refusal.nothing_proposed
  expect night.play(:propose(each(0, 3))) fails Refusal.no_such_suspect
  night.play(:propose(1))
  expect night.scene.mover() == 1
  expect night.play(
    each(:stay_silent, :confess, :surrender(clue(2, :means)))
  ) fails Refusal.reply_first

  accepts = each(true, false)
  night.play(:reply(accepts))
  expect night.scene.board.are_partners(0, 1) == accepts
  expect night.scene.mover() == 0 and night.scene.question == question
  expect night.play(:propose(2)) fails Refusal.already_whispered
}

test "nobody has two pacts" {
  var night = circle_night()
  keep_silent_until(edit night, 0)
  for move in [Move.propose(1), Move.reply(true), Move.stay_silent] { night.play(move) }
  keep_silent_until(edit night, 2)
  expect night.play(:propose(1)) fails Refusal.other_is_in_pact
  keep_silent_until(edit night, 1)
  expect night.play(:propose(2)) fails Refusal.already_in_pact
}

test "the player has to say yes or no to Clem's offer of a pact" with scenarios {
  expect output_of("--suspects 3 --seed 10", typed(["b c 1", "s", "s"])).ends_with("""
    Do you make a pact with Clem? (yes or no)
    Say yes or no to the pact first. What do you do?
    You slipped out through the scullery window.

    """)
}

test "the player is in a pact only if they said yes" with scenarios {
  reply = each("yes", "no")
  output = output_of("--suspects 6 --seed 1", "s\n{reply}\n".repeat(100))
  offers = output.count("Do you make a pact")
  expect offers > 0
  expect output.count("You shook on a PACT") == if reply == "yes" { offers } else { 0 }
  expect output.count("You pretended not to hear") == if reply == "no" { offers } else { 0 }
}

test "the player may break a new pact at once, at the price shown" with scenarios {
  output = output_of("--suspects 3 --seed 10", typed(["pact Clem", "1"]))
  rest = text_after(output, "Clem shook on a PACT with you.")
  expect rest.contains("  1  Clem's means (a borrowed ladder)             -2, gang +7\n")
  expect text_after(rest, "What do you do?\n  ").starts_with("""
    You CRACKED FIRST, and got 2 days off.
      Crumb filed Clem's means (a borrowed ladder).
      So much for the pact.
      The gang's price for that: 7 days.
    """)
}

// --- How the computer suspects keep one ---

test "Agatha never breaks a pact" (seed: Int) {
  var night = circle_night(seed)
  keep_silent_until(edit night, 0)
  for move in [Move.propose(1), Move.reply(true)] { night.play(move) }
  move = choice(with_offer(night, 6, 11).view(0), :agatha, seed)
  expect not (move is :surrender(given) and given.about == 1)
}

// Returns the accused's view just after each pact that they could make, all through a random night.
fn views_after_a_new_pact(headcount: Headcount, seed: Int) -> List<View> {
  var views = List<View>()
  for step in random_night(headcount, seed) {
    for offer in movers_view(step.before).legal_moves().filter(move => move is :propose(_)) {
      var accepted = copy step.before
      for move in [offer, :reply(true)] { accepted.play(move) }
      views.push(movers_view(accepted))
    }
  }

  views
}

test "even for the best offer, nobody informs on a partner at the question that made the pact" (
  headcount: Headcount,
  character: Character,
  seed: Int,
) {
  var views = views_after_a_new_pact(headcount, seed)
  for edit view in views {
    view.scene.question.offer.leniency = 6
    if choice(view, character, seed) is :surrender(given) {
      expect not view.scene.board.are_partners(view.seat, given.about)
    }
  }
}

test "a new pact changes no answer but the one that would break it" (
  headcount: Headcount,
  character: Character,
  seed: Int,
) {
  for view in views_after_a_new_pact(headcount, seed) {
    // With the handshake off the record, the pact stands but is no longer new.
    var older = copy view
    older.scene.events.retain(event => event is not :replied(_, _, _))
    older.scene.whisper = :spent
    usual = choice(older, character, seed)
    if usual is :surrender(given) and view.scene.board.are_partners(view.seat, given.about) {
      continue
    }

    expect choice(view, character, seed) == usual
  }
}

test "Elspeth doesn't answer with a clue about Clem just after making a pact with him"
    with scenarios {
  output = output_of("--no-blackmail --suspects 3 --seed 10", quiet)
  rest = text_after(output, """
    --- Round 2 of 3 ---

    Crumb accused Clem. "My nose is never wrong twice in one evening."
      Crumb raised the offer: 6 days off for a clue, or 10 days for confessing.
      Clem CRACKED FIRST, and got 6 days off.
      Crumb filed Elspeth's motive (a very long Lent).
      The gang's price for that: 4 days.
      That freed Elspeth to talk.

    Crumb wheeled on Elspeth. "Well? Are you going to take that?"
      Crumb lowered the offer: 5 days off for a clue, or 10 days for confessing.
      Elspeth whispered to Clem: "I won't tell if you won't."
      Clem shook on a PACT with Elspeth.
    """)
  (answer, _) = rest.cut_text("\n\n")
  expect answer.starts_with("\n  Elspeth ")
  expect not answer.contains("Crumb filed Clem's") and not answer.contains("The gang's price")
}

test "Clem still breaks a pact at his next question" with scenarios {
  output = output_of("--no-blackmail --suspects 3 --seed 764", quiet)
  round_2 = text_after(text_after(output, "=== Night 3"), "--- Round 2")
  round_3 = text_after(text_after(round_2, "Dudley shook on a PACT with Clem."), "--- Round 3")
  expect round_3.contains("""
    Clem TALKED, and got 6 days off.
      Crumb filed Dudley's means (a jammy cavalry saber).
      So much for the pact.
    """)
  expect round_3.contains("\n=== Clem won, with 1 day of dishes ===\n")
}

// --- Whom they trust with one ---

// Counts how often seat 2, as the butler, accepts a pact from seat 0.
fn acceptances(past: [PastNight]) -> Int {
  var accepted = 0
  for seed in 0..100 {
    var night = dealt_night(3, seed)
    keep_silent_until(edit night, 0)
    night.play(:propose(2))
    var view = night.view(2)
    view.scene.past = copy past
    if choice(view, :basil, seed) == :reply(true) { accepted += 1 }
  }

  accepted
}

test "somebody who broke a pact last night finds it harder to get one" {
  var night = circle_night()
  keep_silent_until(edit night, 0)
  for move in [Move.propose(1), Move.reply(true), Move.surrender(clue(1, :means))] {
    night.play(move)
  }

  last_night = PastNight { board: night.scene.board, events: night.scene.events }
  expect acceptances([last_night]) < acceptances([]) - 20
}
