// How the computer suspects pay hush money, and ask for it.
import ./board
import ./cast { Character }
import ./clues { Headcount, Kind }
import ./computer { choice, computer_night, would_pay }
import ./helpers { cheating, circle_night, clue, keep_silent_until, movers_view, random_night }
import ./night { night_with_history, with_offer }
import ./scene { Event, Move }

// --- What they pay ---

test "whoever would pay a price would pay any lower one" (
  headcount: Headcount,
  character: Character,
  seed: Int,
) {
  for step in random_night(headcount, seed) {
    if step.move is :blackmail(target, _) {
      replies = List.filled_by(6, at => would_pay(step.before, target, 6 - at, character, seed))
      expect replies.is_sorted()
    }
  }
}

test "nobody pays a suspect who has no clues left" (character: Character, seed: Int) {
  var night = circle_night()
  keep_silent_until(edit night, 0)
  night.play(:blackmail(1, 1))
  var view = night.view(1)
  for given in [clue(1, :motive), clue(1, :means), clue(2, :motive), clue(2, :means)] {
    view.scene.board.surrender(board.Deal { informer: 0, clue: given, leniency: 1 })
  }

  expect choice(view, character, seed) == :reply(false)
}

// Adds up the highest prices that seat 1 would pay seat 0, over some nights with this history.
fn takings(who: Character, last_night: [Event] = [], on_file: [Kind] = []) -> Int {
  var days = 0
  for seed in 0..20 {
    night = night_with_history(seed, last_night, on_file)
    for price in 1..=6 {
      if would_pay(night, 1, price, who, seed) { days += 1 }
    }
  }

  days
}

test "the nervous and the cornered pay more, and a bluffer or a cheat gets less" {
  usual = takings(:basil)
  expect 20 < usual < 80
  expect takings(:clem) > usual > takings(:dudley)
  expect takings(:basil, on_file: [:motive, :means]) > usual
  expect takings(:basil, [:backed_down(0, :demand)]) < usual - 10
  expect takings(:basil, [cheating()]) < usual - 10
}

// --- What they ask ---

// Returns the prices that are asked over some nights at a table where everybody has this character.
fn prices_asked(who: Character) -> List<Int> {
  var prices = List<Int>()
  for seed in 0..10 {
    for step in computer_night(4, who, seed) {
      if step.move is :blackmail(_, price) { prices.push(price) }
    }
  }

  prices
}

test "everybody blackmails, and not always for the same price" {
  expect Set.of(prices_asked(each(Character.all))).size > 1
}

test "Dudley asks for more than Clem does" {
  expect prices_asked(:dudley).min() == 3 and prices_asked(:clem).max() == 3
}

// --- What they do once they're paid or refused ---

test "even for the best offer, nobody informs on a payer at the question where they were paid" (
  headcount: Headcount,
  character: Character,
  seed: Int,
) {
  for step in random_night(headcount, seed) {
    if step.move is :blackmail(target, _) {
      var paid = copy step.before
      for each in [Move.blackmail(target, 1), :reply(true)] { paid.play(each) }
      var view = movers_view(paid)
      view.scene.question.offer.leniency = 6
      expect not (choice(view, character, seed) is :surrender(given) and given.about == target)
    }
  }
}

// Counts how often seat 2, who has just been betrayed by seat 1, informs on seat 0 for this offer.
// Some moves are made at an earlier question of theirs, and some at this one.
fn sales(who: Character, leniency: board.Leniency, earlier: [Move], now: [Move] = []) -> Int {
  var count = 0
  for seed in 0..50 {
    var night = circle_night(seed)
    keep_silent_until(edit night, 2)
    for move in earlier { night.play(move) }
    keep_silent_until(edit night, 1)
    night.play(:surrender(clue(2, :means)))
    for move in now { night.play(move) }
    var view = with_offer(night, leniency, 11).view(2)
    view.hand.retain(held => held.about == 0)
    if choice(view, who, seed) is :surrender(_) { count += 1 }
  }

  count
}

test "a higher price buys a surer silence, and Agatha's is sure at any price" {
  paid = sales(:elspeth, 6, [:blackmail(0, 1), :reply(true)])
  expect paid > 0 and sales(:elspeth, 6, [:blackmail(0, 6), :reply(true)]) == 0
  expect sales(:agatha, 6, []) > 0 and sales(:agatha, 6, [:blackmail(0, 1), :reply(true)]) == 0
}

test "a blackmailer who is refused is likelier to talk" {
  expect sales(:basil, 2, [], now: [:blackmail(0, 3), :reply(false)]) > sales(:basil, 2, []) + 10
}
