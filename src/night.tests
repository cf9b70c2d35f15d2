// A night's turns and answers. Its whispers are tested in pacts.tests, bluffs.tests and
// blackmail.tests.
import ./clues { Kind }
import ./helpers { Step, circle_night, clue, dealt_night, keep_silent_until, random_night }
import ./scene { Event, Refusal }

// --- Nights that other modules' tests set up, which only this module can reach into ---

// Returns the night with every hand but this seat's replaced.
pub fn with_other_hands(night: Night, seat: Seat, take hands: List<List<Clue>>) -> Night {
  hands[seat] = night.hands[seat]
  Night { ..night, hands }
}

// Returns the night with another offer on the table, and nothing left to do but answer it.
pub fn with_offer(take night: Night, leniency: board.Leniency, plea: board.Plea) -> Night {
  night.scene.question.offer = detective.Offer { leniency, plea }
  if night.scene.whisper is :unused { night.scene.whisper = :spent }
  night
}

// Seat 0, who did these things last night, is accused. Seat 2 has put these clues about seat 1 on
// file.
pub fn night_with_history(seed: Int, last_night: [Event], on_file: [Kind]) -> Night {
  var night = dealt_night(4, seed)
  keep_silent_until(edit night, 0)
  night.scene.past = [PastNight { board: Board.new(4), events: copy last_night }]
  for kind in on_file {
    night.scene.board.surrender(Deal { informer: 2, clue: clue(1, kind), leniency: 1 })
  }

  night
}

// --- Turns ---

test "if nobody cracks, everybody gets only the cook's week" (headcount: Headcount, seed: Int) {
  var night = dealt_night(headcount, seed)
  for _ in 0..3 * headcount { night.play(:stay_silent) }
  expect night.scene.is_over
  for seat in clues.seats(headcount) { expect night.scene.board.days(seat) == 7 }
  for seat in clues.seats(headcount) { expect night.scene.turns_left(seat) == 0 }
  expect night.play(:stay_silent) fails Refusal.night_is_over
}

test "a betrayed suspect answers at once, and owes the gang nothing for it" (seed: Int) {
  var night = circle_night(seed)
  keep_silent_until(edit night, 0)
  night.play(:surrender(clue(1, :means)))
  expect night.scene.mover() == 1 and night.scene.question.betrayer == 0
  expect night.scene.turns_left(1) >= 2 and night.scene.turns_left(0) == 2

  offered = night.scene.question.offer.leniency
  night.play(:surrender(clue(2, :means)))
  expect night.scene.board.days(1) == 7 - offered
  expect night.scene.mover() == 2
}

test "whatever is played, everybody gets their three turns, unless no case is left open" (
  headcount: Headcount,
  seed: Int,
) {
  var turns = List<(Int, Int)>(), betrayer: Seat? = none
  for step in random_night(headcount, seed) {
    Step { before, move, after } = step
    asked = before.scene.question
    expect asked.betrayer == betrayer
    expect before.scene.events.last_where(event => event is :asked(_)) == :asked(asked)
    if move is :propose(_) | :reply(_) | :warn(_) | :blackmail(_, _) {
      expect not after.scene.is_over
      continue
    }

    if betrayer is none { turns.push((asked.round, asked.accused)) }
    expect Set.of(turns).size == turns.size and asked.round == turns.size.ceil_div(headcount)

    betrayer = if move is :surrender(_) { asked.accused } else { none }
    is_solved = after.scene.board.standings.all(standing => standing.verdict is not :unproven)
    expect after.scene.is_over == (betrayer is none and (is_solved or turns.size == 3 * headcount))
  }
}

// --- Answers ---

test "a clue that's spent, stale, useless or somebody else's is refused" {
  var night = circle_night()
  keep_silent_until(edit night, 0)
  expect night.play(:surrender(clue(2, :means))) fails Refusal.not_in_hand
  night.play(:surrender(clue(1, :motive)))
  keep_silent_until(edit night, 2)
  twin = clue(1, :motive, :second)
  expect night.play(:surrender(twin)) fails Refusal.already_on_file

  night.play(:surrender(clue(0, :means)))
  expect night.play(:surrender(clue(1, :motive))) fails Refusal.not_in_hand
  night.play(:surrender(clue(1, :means)))
  night.play(:confess)
  keep_silent_until(edit night, 0)
  expect night.play(:surrender(clue(1, :opportunity))) fails Refusal.case_is_closed
}

test "a convict can't confess, but can still talk" {
  var night = circle_night()
  for kind in Kind.all {
    keep_silent_until(edit night, 0)
    night.play(:surrender(clue(1, kind)))
  }

  expect night.scene.events.has(:convicted(1))
  expect night.play(:confess) fails Refusal.nothing_to_confess
  night.play(:surrender(clue(2, :means)))
}

// --- The totals and the record, against tallies of their own ---

// The totals are kept here from the rules' own words, with none of the board's arithmetic.
test "any night ends, and its totals match a tally kept by hand" (headcount: Headcount, seed: Int) {
  var days = List.filled(headcount, 7), freed = Set<Int>(), told = List<Clue>()
  var pacts = Set<(Int, Int)>(), payments = Map<(Int, Int), Int>(), demand: Int? = none
  for step in random_night(headcount, seed) {
    Step { before, move, after } = step
    seat = before.scene.mover()
    offer = before.scene.question.offer
    accused = before.scene.question.accused
    expect before.view(seat).hand.size == before.scene.cards_left(seat)

    if move is :reply(true) and demand is some(price) {
      payments[(seat, accused)] = price
      days[seat] += price
      days[accused] -= price
    } else if move is :reply(true) {
      pacts.extend([(seat, accused), (accused, seat)])
    }

    demand = if move is :blackmail(_, price) { price } else { none }
    if move is :confess { days[seat] += try offer.plea }
    if move is :surrender(given) {
      expect not told.has(given)
      told.push(given)
      days[seat] += (if freed.has(seat) { 0 } else { 4 }) - offer.leniency
      if pacts.has((seat, given.about)) { days[seat] += 3 }
      pacts.retain(pact => pact != (seat, given.about) and pact != (given.about, seat))
      if payments.swap_remove((given.about, seat)) is some(price) {
        days[seat] += 2 * price
        days[given.about] -= 2 * price
      }

      _ = payments.swap_remove((seat, given.about))
      freed.extend([seat, given.about])
      kinds = Set.of(told.filter(each => each.about == given.about).map(each => each.kind))
      if kinds.size == 3 { days[given.about] += 20 }
    }

    expect clues.seats(headcount).map(each => after.scene.board.days(each)) == days
  }
}

// Returns what the table should see of this move, apart from a bluff and the next question.
fn expected_events(before: Scene, move: Move) -> List<Event> {
  asked = before.question
  accused = asked.accused
  match move {
    :stay_silent => [:kept_silent(asked)]
    :confess => [:confessed(accused, asked.offer.plea else panic("no plea"))]
    :propose(other) => [:proposed(accused, other)]
    :blackmail(other, price) => [:demanded(accused, other, price)]
    :reply(accepts) if before.events.last() is some(:demanded(_, target, price)) => if accepts {
      [:paid(target, accused, price)]
    } else {
      [:refused_to_pay(target)]
    }
    :reply(accepts) => [:replied(before.mover(), accused, accepts)]
    :warn(other) => [:warned(accused, other)]
    :surrender(given) => {
      standings = before.board.standings
      broke_pact = standings[accused].partner == given.about
      betrayal = Event.betrayed(Betrayal {
        deal: Deal { informer: accused, clue: given, leniency: asked.offer.leniency },
        forfeit: (if standings[accused].is_sworn { 4 } else { 0 }) + if broke_pact { 3 } else { 0 },
        was_victim_sworn: standings[given.about].is_sworn,
        broke_pact,
        repaid: 2 * (standings[accused].paid_by[given.about] else 0),
      })

      on_file = before.board.deals.count(deal => deal.clue.about == given.about)
      if on_file == 2 { [betrayal, :convicted(given.about)] } else { [betrayal] }
    }
  }
}

// The story and the suspects' memories are both read from the events.
test "every move is put on record as it happened" (headcount: Headcount, seed: Int) {
  for step in random_night(headcount, seed) {
    before = step.before.scene
    expect step.after.scene.events[..before.events.size] == before.events
    added = step.after.scene.events[before.events.size..]
    expect added.filter(event => event is not :asked(_) | :backed_down(_, _))
      == expected_events(before, step.move)
  }
}
