// How the computer suspects answer. The rest of their judgment is tested with its rule, in
// pacts.tests, bluffs.tests, paying.tests and safety.tests.
import ./clues { Headcount, Kind }
import ./helpers { Step, circle_night, clue, dealt_night, keep_silent_until, movers_view }
import ./helpers { play_night }
import ./night { Night, with_offer }
import ./scene { PastNight }

pub fn choice(view: View, character: Character, seed: Int) -> Move {
  var rng = random.new(seed)
  choose(view, character, edit rng)
}

// Plays a night at a table where everybody has this character.
pub fn computer_night(headcount: Headcount, who: Character, seed: Int) -> List<Step> {
  play_night(headcount, seed, (night, edit rng) => choose(movers_view(night), who, edit rng))
}

// Says whether the target pays the accused this price.
pub fn would_pay(take night: Night, target: Seat, price: Price, who: Character, seed: Int) -> Bool {
  night.play(:blackmail(target, price))
  choice(night.view(target), who, seed) == :reply(true)
}

// --- Any move ---

test "computer suspects make only legal moves, to the end of the night" (
  headcount: Headcount,
  character: Character,
  seed: Int,
) {
  expect computer_night(headcount, character, seed) succeeds
}

test "computer suspects offer pacts and give warnings of their own accord" {
  var moves = List<Move>()
  for seed in 0..20 {
    night = dealt_night(4, seed)
    for who in Character.all { moves.push(choice(movers_view(night), who, seed)) }
  }

  expect moves.any(move => move is :propose(_)) and moves.any(move => move is :warn(_))
}

// --- Answers ---

test "nobody breaks the oath for a day, or confesses to an empty file" (who: Character, seed: Int) {
  night = dealt_night(4, seed)
  expect choice(movers_view(with_offer(night, 1, 9)), who, seed) == :stay_silent
}

test "a betrayed suspect takes a good offer" (who: Character, seed: Int) {
  var night = circle_night()
  keep_silent_until(edit night, 0)
  night.play(:surrender(clue(1, :means)))
  expect choice(with_offer(night, 6, 10).view(1), who, seed) is :surrender(_)
}

test "one clue from conviction, a cheap plea is taken" (who: Character, seed: Int) {
  var night = circle_night()
  for kind in [Kind.means, Kind.motive] {
    keep_silent_until(edit night, 0)
    night.play(:surrender(clue(1, kind)))
  }

  expect choice(with_offer(night, 1, 1).view(1), who, seed) == :confess
}

// --- Grudges ---

// Counts how often seat 1 informs on seat 0.
fn reprisals(character: Character, past: [PastNight]) -> Int {
  var count = 0
  for seed in 0..100 {
    var night = dealt_night(3, seed)
    keep_silent_until(edit night, 1)
    var view = with_offer(night, 6, 11).view(1)
    view.scene.past = copy past
    if choice(view, character, seed) is :surrender(given) and given.about == 0 { count += 1 }
  }

  count
}

test "Agatha pays back last night's betrayal, and Basil takes nothing personally" {
  var night = circle_night()
  keep_silent_until(edit night, 0)
  night.play(:surrender(clue(1, :means)))

  // The board is left level, so that only the memory differs.
  last_night = PastNight { board: board.Board.new(3), events: night.scene.events }
  expect reprisals(:agatha, [last_night]) > reprisals(:agatha, []) + 20
  expect reprisals(:basil, [last_night]) == reprisals(:basil, [])
}
