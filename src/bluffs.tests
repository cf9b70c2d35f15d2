// Warnings, and the bluffs that a warning or a demand can turn out to be.
import server/scenarios
import ./blackmail { clem, elspeth, first_question, hush_and_tonight, inform_on, record, told }
import ./clues { Headcount, Seat }
import ./computer { choice }
import ./game { player }
import ./helpers { circle_night, close_case_of_seat_1, clue, dealt_night, keep_silent_to_the_end }
import ./helpers { keep_silent_until, movers_view, random_night }
import ./main { Line, after_first_menu, output_of, quiet, text_after, typed }
import ./night { Night, with_offer }
import ./reputation { credibility }
import ./scene { Event, Move, Refusal, Threat }

fn all_bluffs(night: Night) -> List<Event> {
  night.scene.events.filter(event => event is :backed_down(_, _))
}

// Seat 0 has warned seat 2, who has just informed on them.
fn night_with_a_defied_warning() -> Night {
  var night = circle_night()
  keep_silent_until(edit night, 0)
  night.play(:warn(2))
  keep_silent_until(edit night, 2)
  night.play(:surrender(clue(0, :means)))
  night
}

// --- Giving a warning ---

test "a warning uses up the whisper, and is only given once" {
  var night = circle_night()
  keep_silent_until(edit night, 0)
  night.play(:warn(1))
  expect night.play(each(:warn(2), :propose(2))) fails Refusal.already_whispered
  night.play(:stay_silent)
  keep_silent_until(edit night, 0)
  expect night.play(:warn(1)) fails Refusal.already_warned
}

test "a suspect whose case is closed can't be warned" (seed: Int) {
  var night = circle_night(seed)
  close_case_of_seat_1(edit night, each(true, false))
  keep_silent_until(edit night, 2)
  expect night.play(:warn(1)) fails Refusal.case_is_closed
  expect night.play(:warn(0)) succeeds
}

test "a refused whisper isn't used up, and after a warning the menu has only the answers"
    with scenarios {
  lines = ["p c", "s", "s", "no", "b c 1", "p e", "w e"]
  rest = text_after(output_of("--suspects 3 --seed 10", typed(lines)), "Do you pay Elspeth 2 days?")
  expect rest.starts_with(" (yes or no)\nSay yes or no to the price first. What do you do?\n")
  expect after_first_menu(rest) == """
    You can't blackmail your partner. What do you do?
    You have a pact already. What do you do?
      You hissed at Elspeth: "Talk about me, and I'll talk about you."

      s  stay silent
      c  confess, and close your case                 +11
      1  Clem's means (a borrowed ladder)             -5, gang +7
      2  Clem's opportunity (straw in the larder)     -5, gang +7
      3  Elspeth's motive (an empty bake-sale stall)  -5, gang +4
      4  Elspeth's means (a hollow hymn book)         -5, gang +4
    What do you do?
    You slipped out through the scullery window.

    """
}

// Counts how often seat 1, as the stable boy, informs on seat 0.
fn betrayals(is_warned: Bool) -> Int {
  var count = 0
  for seed in 0..200 {
    var night = dealt_night(4, seed)
    keep_silent_until(edit night, 0)
    if is_warned { night.play(:warn(1)) }
    keep_silent_until(edit night, 1)
    move = choice(with_offer(night, 6, 11).view(1), :clem, seed)
    if move is :surrender(given) and given.about == 0 { count += 1 }
  }

  count
}

test "a warning puts off a nervous suspect" { expect 2 * betrayals(true) < betrayals(false) }

// --- When a warning is a bluff ---

test "a warning that isn't made good is marked as a bluff" {
  var night = circle_night()
  keep_silent_until(edit night, 0)
  night.play(:warn(2))
  keep_silent_until(edit night, 2)
  night.play(:surrender(clue(0, :means)))
  hit_back = Move.surrender(clue(2, :motive, :second))
  answer = each(hit_back, :stay_silent, :confess, :surrender(clue(1, :means)))
  night.play(answer)
  expect night.scene.events.has(:backed_down(0, :warning)) == (answer != hit_back)
}

test "a warning is no bluff until its target betrays you after it" {
  var night = circle_night()
  keep_silent_until(edit night, 2)
  night.play(:surrender(clue(0, :means)))
  night.play(:warn(2))
  night.play(each(:stay_silent, :confess, :surrender(clue(1, :means))))
  expect not night.scene.events.has(:backed_down(0, :warning))
}

test "a warning that answers one betrayal is called by the next" {
  var night = circle_night()
  keep_silent_until(edit night, 2)
  for move in [Move.surrender(clue(0, :means)), :warn(2), :stay_silent] { night.play(move) }
  keep_silent_until(edit night, 2)
  for move in [Move.surrender(clue(0, :motive)), :stay_silent] { night.play(move) }
  expect night.scene.events.count(event => event == :backed_down(0, :warning)) == 1
}

test "a warning is no bluff once its target's case is closed" (seed: Int) {
  var night = circle_night(seed)
  keep_silent_until(edit night, 2)
  night.play(:warn(1))
  close_case_of_seat_1(edit night, each(true, false))
  keep_silent_until(edit night, 1)
  night.play(:surrender(clue(2, :means)))
  night.play(:stay_silent)
  expect not night.scene.events.has(:backed_down(2, :warning))
}

test "a warning is no bluff if it was made good earlier in the night" (seed: Int) {
  var night = circle_night(seed)
  keep_silent_until(edit night, 0)
  night.play(:warn(1))
  night.play(:surrender(clue(1, :means)))
  night.play(:surrender(clue(0, :motive, :second)))
  night.play(:stay_silent)
  expect not night.scene.events.has(:backed_down(0, :warning))
}

fn credibility_after(take night: Night, moves: [Move]) -> F64 {
  seat = night.scene.mover()
  for move in moves { night.play(move) }
  credibility(night.scene, seat)
}

test "no warning costs its maker any credibility before somebody else has had a turn" (
  headcount: Headcount,
  seed: Int,
) {
  for step in random_night(headcount, seed) {
    moves = movers_view(step.before).legal_moves()
    for answer in moves.filter(move => move.is_answer()) {
      unwarned = credibility_after(step.before, [answer])
      for warning in moves.filter(move => move is :warn(_)) {
        expect credibility_after(step.before, [warning, answer]) == unwarned
      }
    }
  }
}

// --- When a payment or a pact excuses a warning ---

test "an answer is one bluff at most, and a warned betrayer who pays may be let off" {
  hit_back = Move.surrender(clue(2, :motive, :second))
  (target, pays, answer, threat): (Seat, Bool, Move, Threat?) = each(
    (2, true, :stay_silent, none),
    (2, true, :surrender(clue(1, :means)), none),
    (2, false, :stay_silent, :warning),
    (2, false, hit_back, none),
    (1, true, :stay_silent, :warning),
    (1, false, :stay_silent, :warning),
    (1, false, :surrender(clue(1, :means)), :warning),
    (1, false, hit_back, :demand),
  )
  var night = night_with_a_defied_warning()
  for move in [Move.blackmail(target, 2), :reply(pays), answer] { night.play(move) }
  expect all_bluffs(night) == [threat].filter_map(each => each.map(it => Event.backed_down(0, it)))
}

test "a payment doesn't excuse the warning when the payer informs again" {
  var night = night_with_a_defied_warning()
  for move in [Move.blackmail(2, 2), :reply(true), :stay_silent] { night.play(move) }
  keep_silent_until(edit night, 2)
  for move in [Move.surrender(clue(0, :motive)), :stay_silent] { night.play(move) }
  expect all_bluffs(night) == [Event.backed_down(0, :warning)]
}

test "letting a warned Clem off is no bluff if he pays, and one bluff if he refuses" {
  var night = first_question()
  night.play(:warn(clem))
  keep_silent_until(edit night, clem)
  night.play(inform_on(night, player))

  pays = each(true, false)
  lines = told(edit night, [:blackmail(clem, 2), :reply(pays), :stay_silent])
  if pays {
    expect lines.size == 3 and record(night).contains("Caught bluffing: nobody.")
  } else {
    expect lines[3..] == ["  You had threatened to hit back, and the table noticed the bluff."]
    expect record(night).contains("Caught bluffing: you once.")
  }
}

test "a warned betrayer who makes a pact may be let off, but no other offer or pact excuses that" {
  var night = night_with_a_defied_warning()
  other: Seat = each(1, 2)
  accepts = each(true, false)
  answer = each(Move.stay_silent, :confess, :surrender(clue(1, :means)))
  for move in [Move.propose(other), :reply(accepts), answer] { night.play(move) }
  if other == 2 and accepts {
    expect all_bluffs(night).is_empty()
  } else {
    expect all_bluffs(night) == [Event.backed_down(0, :warning)]
  }
}

test "a pact doesn't excuse the warning when the partner informs again" {
  var night = night_with_a_defied_warning()
  for move in [Move.propose(2), :reply(true), :stay_silent] { night.play(move) }
  keep_silent_until(edit night, 2)
  expect all_bluffs(night).is_empty()
  for move in [Move.surrender(clue(0, :motive)), :stay_silent] { night.play(move) }
  expect all_bluffs(night) == [Event.backed_down(0, :warning)]
}

test "keeping a pact with Clem is no bluff, though he was warned and then talked" with scenarios {
  output = output_of("--suspects 6 --seed 862", typed(["w Clem", "4", "no", "no", "p Clem", "s"]))
  rest = text_after(output, "Clem shook on a PACT with you.")
  expect rest.contains("\n  You met his eye, and said nothing.\n\nCrumb accused you.")
  expect rest.contains("\n  Caught bluffing: Elspeth once.\n")
}

test "Elspeth isn't caught bluffing for keeping a new pact with Dudley, who defied her warning"
    with scenarios {
  output = output_of("--seed 310", typed(["p Basil", "s"]))
  expect text_after(output, "Dudley shook on a PACT with Elspeth.")
    .starts_with("\n  Elspeth met his eye, and said nothing.\n\n")
}

test "an offer of a pact that's turned down excuses no warning" with scenarios {
  output =
    output_of("--suspects 3 --seed 2577", typed(["no", "w Agatha", "s", "s", "p Agatha", "s"]))
  rest = text_after(output, "You whispered to Agatha")
  expect rest.lines()[1] == "  Agatha pretended not to hear."
  expect rest.contains("\n  You had threatened to hit back, and the table noticed the bluff.\n")
}

// --- When a demand is a bluff ---

test "a refused demand is a bluff, unless the answer is a clue about the refuser" {
  var night = circle_night()
  keep_silent_until(edit night, 0)
  pays = each(true, false)
  follow_through = Move.surrender(clue(2, :motive, :second))
  answer = each(follow_through, :stay_silent, :confess, :surrender(clue(1, :means)))
  for move in [Move.blackmail(2, 3), :reply(pays), answer] { night.play(move) }
  keep_silent_to_the_end(edit night)
  if pays or answer == follow_through {
    expect all_bluffs(night).is_empty()
  } else {
    expect all_bluffs(night) == [Event.backed_down(0, :demand)]
  }
}

test "an earlier clue about the refuser doesn't make good on a demand" {
  var night = circle_night()
  keep_silent_until(edit night, 0)
  night.play(:surrender(clue(1, :means)))
  keep_silent_until(edit night, 0)
  for move in [Move.blackmail(1, 3), :reply(false), :stay_silent] { night.play(move) }
  expect all_bluffs(night) == [Event.backed_down(0, :demand)]
}

test "if Clem refuses, anything but a clue about him is a bluff" {
  var night = first_question()
  expect told(edit night, [:blackmail(clem, 3), :reply(false)])[1] == "  Clem refused to pay."

  var follows_through = copy night
  lines = told(edit follows_through, [inform_on(night, clem)])
  expect not lines.any(line => line.contains("bluff"))
  expect hush_and_tonight(follows_through)[player] == "0 9"

  answer = each(Move.stay_silent, :confess, inform_on(night, elspeth))
  expect told(edit night, [answer]).last()
    == "  You had threatened to talk, and the table noticed the bluff."
  expect record(night).starts_with("  Caught bluffing: you once.\n")

  keep_silent_until(edit night, player)
  expect night.play(:blackmail(clem, 1)) fails Refusal.already_blackmailed
}

// --- How a bluff is told ---

// A blank line comes before each question, and before the end of the night.
fn check_bluffs_follow_answers(output: Str) {
  for passage in output.split_text("\n\n").filter(each => each.contains("noticed the bluff")) {
    lines = passage.lines()
    bluff = lines[lines.size - 1]
    expect passage.count("noticed the bluff") == 1 and bluff.ends_with("noticed the bluff.")

    (bluffer, _) = bluff.cut_text("had threatened")
    answers = [" said nothing.", " CONFESSED, ", " TALKED, ", " CRACKED FIRST, "]
    expect lines.any(line => line.starts_with(bluffer) and answers.any(each => line.contains(each)))
  }
}

// The player warns whoever can be warned, and then gives this answer if it's allowed.
fn blustering(answer: Line) -> Text {
  "no\nwarn a\nwarn b\nwarn c\nwarn d\nwarn e\n{answer.text}\ns\n".repeat(100)
}

test "whoever bluffs, it's told once, as the last line of their answer" (
  suspects: Headcount,
  seed: Int,
  answer: Line,
) with scenarios {
  check_bluffs_follow_answers(output_of("--suspects {suspects} --seed {seed}", blustering(answer)))
}

test "the player's own bluff is told after their answer" with scenarios {
  output = output_of("--suspects 3 --seed 1", blustering(:silent))
  expect output.contains("said nothing.\n  You had threatened to hit back")
  check_bluffs_follow_answers(output)
}

// Returns the rest of the first night, from its third round.
fn first_round_3(output: Str) -> Str { text_after(output.cut_text("=== Night 2").0, "--- Round 3") }

test "a bluff is told after the silence that shows it" with scenarios {
  output = output_of("--no-blackmail --suspects 3 --seed 887", quiet)
  expect first_round_3(output).contains("""
    Crumb wheeled on Basil. "I knew that already. Who else was there?"
      Crumb lowered the offer: 4 days off for a clue, or 12 days for confessing.
      Basil studied the ceiling, and said nothing.
      Basil had threatened to hit back, and the table noticed the bluff.

    Crumb accused you.
    """)
}

test "a bluff is told after the conviction that its answer brings about" with scenarios {
  output = output_of("--no-blackmail --suspects 3 --seed 916", quiet)
  expect first_round_3(output).contains("""
    Crumb wheeled on Basil. "I knew that already. Who else was there?"
      Crumb lowered the offer: 4 days off for a clue, or 10 days for confessing.
      Basil TALKED, and got 4 days off.
      Crumb filed your means (a sticky library card).
      Motive, means and opportunity! Crumb CONVICTED you: 20 days.
      Basil had threatened to hit back, and the table noticed the bluff.

    Crumb wheeled on you.
    """)
}
