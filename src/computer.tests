import ./clues { Headcount, Kind }
import ./helpers { Step, cheating, circle_night, clue, dealt_night, keep_silent_until, movers_view }
import ./helpers { play_night, random_move }
import ./night { Night, night_with_history, with_offer }
import ./scene { Event, PastNight }

pub fn choice(view: View, character: Character, seed: Int) -> Move {
  var rng = random.new(seed)
  choose(view, character, edit rng)
}

// Plays a night at a table where everybody has this character.
pub fn computer_night(headcount: Headcount, who: Character, seed: Int) -> List<Step> {
  play_night(headcount, seed, (night, edit rng) => choose(movers_view(night), who, edit rng))
}

test "computer suspects make only legal moves, to the end of the night" (
  headcount: Headcount,
  character: Character,
  seed: Int,
) {
  expect computer_night(headcount, character, seed) succeeds
}

test "nobody breaks the oath for a day, or confesses to an empty file" (who: Character, seed: Int) {
  night = dealt_night(4, seed)
  expect choice(movers_view(with_offer(night, 1, 9)), who, seed) == :stay_silent
}

test "a betrayed suspect takes a good offer" (who: Character, seed: Int) {
  var night = circle_night()
  keep_silent_until(edit night, 0)
  night.play(:surrender(clue(1, :means)))
  expect choice(with_offer(night, 6, 10).view(1), who, seed) is :surrender(_)
}

test "one clue from conviction, a cheap plea is taken" (who: Character, seed: Int) {
  var night = circle_night()
  for kind in [Kind.means, Kind.motive] {
    keep_silent_until(edit night, 0)
    night.play(:surrender(clue(1, kind)))
  }

  expect choice(with_offer(night, 1, 1).view(1), who, seed) == :confess
}

test "nobody confesses at the night's last question, when silence would end it" {
  // Seat 1 is one clue from conviction, and has been threatened by both of the others.
  var night = circle_night()
  for (seat, kind) in [(0, Kind.means), (2, Kind.motive)] {
    keep_silent_until(edit night, seat)
    night.play(:warn(1))
    given = night.view(seat).hand.first_where(held => held.about == 1 and held.kind == kind)
    night.play(:surrender(given else panic("not in the hand")))
  }

  while clues.seats(3).any(seat => night.scene.turns_left(seat) > 0) { night.play(:stay_silent) }
  expect night.scene.mover() == 1
  expect choice(with_offer(night, 1, 9).view(1), each(Character.all), each(0..10)) != :confess
}

// Returns every position of a random night. Nobody whispers or confesses, so that cases stay open
// and hands run out.
fn positions(headcount: Headcount, seed: Int) -> List<Night> {
  steps = play_night(headcount, seed, (night, edit rng) => {
    answers = movers_view(night).legal_moves().filter(move => move is :stay_silent | :surrender(_))
    rng.choice(answers) else panic("silence is always allowed")
  })

  steps.map(step => step.before)
}

// Plays on in silence, supposing that each of the others spends a clue on this seat at every turn.
fn could_be_convicted(take night: Night, seat: Seat) -> Bool {
  var held = night.scene.board.seats().map(each => night.view(each).hand.size)
  var on_file = night.scene.board.deals.count(deal => deal.clue.about == seat)
  while not night.scene.is_over {
    asked = night.scene.mover()
    if asked != seat and held[asked] > 0 {
      held[asked] -= 1
      on_file += 1
    }

    night.play(:stay_silent)
  }

  on_file >= 3
}

test "whoever can't be convicted is safe, and turns down the cheapest plea and the lowest price" (
  headcount: Headcount,
  character: Character,
  seed: Int,
) {
  for night in positions(headcount, seed) {
    view = movers_view(night)
    for seat in view.scene.board.seats().filter(each => view.scene.board.is_open(each)) {
      is_safe = not could_be_convicted(night, seat)
      expect view.scene.is_safe(seat) == is_safe
      if is_safe and seat == view.seat {
        expect choice(with_offer(night, 1, 1).view(seat), character, seed) != :confess
      } else if is_safe {
        expect not would_pay(night, seat, 1, character, seed)
        expect likely_price(view, seat, character) == 0
      }
    }
  }
}

test "whatever the others do, a safe suspect who keeps silent stays safe, and isn't convicted" (
  headcount: Headcount,
  seed: Int,
) {
  for night in positions(headcount, seed) {
    view = movers_view(night)
    for seat in view.scene.board.seats().filter(each => view.scene.is_safe(each)) {
      for move in view.legal_moves().filter(each => seat != view.seat or each is :stay_silent) {
        var next = copy night
        next.play(move)
        expect next.scene.board.is_open(seat) and (next.scene.is_over or next.scene.is_safe(seat))
      }
    }
  }
}

// Counts how often seat 1 informs on seat 0.
fn reprisals(character: Character, past: [PastNight]) -> Int {
  var count = 0
  for seed in 0..100 {
    var night = dealt_night(3, seed)
    keep_silent_until(edit night, 1)
    var view = with_offer(night, 6, 11).view(1)
    view.scene.past = copy past
    if choice(view, character, seed) is :surrender(given) and given.about == 0 { count += 1 }
  }

  count
}

test "Agatha pays back last night's betrayal, and Basil takes nothing personally" {
  var night = circle_night()
  keep_silent_until(edit night, 0)
  night.play(:surrender(clue(1, :means)))

  // The board is left level, so that only the memory differs.
  last_night = PastNight { board: board.Board.new(3), events: night.scene.events }
  expect reprisals(:agatha, [last_night]) > reprisals(:agatha, []) + 20
  expect reprisals(:basil, [last_night]) == reprisals(:basil, [])
}

test "computer suspects offer pacts and give warnings of their own accord" {
  var moves = List<Move>()
  for seed in 0..20 {
    night = dealt_night(4, seed)
    for who in Character.all { moves.push(choice(movers_view(night), who, seed)) }
  }

  expect moves.any(move => move is :propose(_)) and moves.any(move => move is :warn(_))
}

// Says whether the target pays the accused this price.
pub fn would_pay(take night: Night, target: Seat, price: Price, who: Character, seed: Int) -> Bool {
  night.play(:blackmail(target, price))
  choice(night.view(target), who, seed) == :reply(true)
}

// Returns what seat 0 can expect from seat 1, on a night with this history.
fn forecast(who: Character, last_night: [Event] = [], on_file: [Kind] = []) -> Int {
  likely_price(night_with_history(1, last_night, on_file).view(0), 1, who)
}

test "the likely price follows the target's nerve and danger, and the blackmailer's record" {
  usual = forecast(:clem)
  expect usual > forecast(:dudley)
  expect forecast(:clem, on_file: [:motive, :means]) > usual
  expect forecast(:clem, [:backed_down(0, :demand)]) < usual
  expect forecast(:clem, [cheating()]) < usual
}

test "whoever is asked, at any table, the likely price is mostly paid, and a day more isn't" {
  headcount: Headcount = each(3, 4, 5, 6)
  who = each(Character.all)
  var paid = List<Bool>(), paid_more = List<Bool>()
  for seed in 0..30 {
    _ = play_night(headcount, seed, (night, edit rng) => {
      view = movers_view(night)
      move = random_move(view, edit rng)
      if move is :blackmail(target, _) {
        price = likely_price(view, target, who)
        whims = rng.below(1_000_000)
        if price > 0 { paid.push(would_pay(night, target, price, who, whims)) }
        if price < 6 {
          paid_more.push(would_pay(night, target, price + 1, who, whims))
        }
      }

      move
    })
  }

  expect paid.size >= 30 and 3 * paid.count(is_paid => is_paid) >= 2 * paid.size
  expect 2 * paid_more.count(is_paid => is_paid) < paid_more.size
}
