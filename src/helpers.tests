// Ways to set up and play a night or a game, which several modules' tests share.
import random
import ./board { Deal }
import ./clues { Clue, Headcount, Kind, Seat, Version }
import ./game { Game, player }
import ./night { Night }
import ./scene { Betrayal, Event, Move, Refusal, View }

pub fn clue(about: Seat, kind: Kind, version: Version = :first) -> Clue {
  Clue { about, kind, version }
}

// Seat 0 informs on somebody who had paid for their silence.
pub fn cheating() -> Event {
  deal = Deal { informer: 0, clue: clue(2, :means), leniency: 1 }
  :betrayed(Betrayal { deal, forfeit: 0, was_victim_sworn: false, broke_pact: false, repaid: 2 })
}

pub fn dealt_night(headcount: Headcount, seed: Int, allows_blackmail: Bool = true) -> Night {
  var rng = random.stream(seed, 0)
  Night.new(clues.deal(headcount, edit rng), random.stream(seed, 1), [], allows_blackmail)
}

// Each of three suspects holds a whole case against the next one, and the motive of the other.
pub fn circle_night(seed: Int = 1) -> Night {
  hands = clues.seats(3).map(
    seat => Kind.all.map(kind => clue((seat + 1) % 3, kind))
      + [clue((seat + 2) % 3, :motive, :second)]
  )
  Night.new(hands, random.new(seed))
}

pub fn keep_silent_until(edit night: Night, seat: Seat) {
  while night.scene.mover() != seat { night.play(:stay_silent) }
}

pub fn keep_silent_to_the_end(edit night: Night) {
  while not night.scene.is_over { night.play(:stay_silent) }
}

// Has seat 1 confess, or has seat 0 hand over the whole case against them.
pub fn close_case_of_seat_1(edit night: Night, by_confession: Bool) {
  if by_confession {
    keep_silent_until(edit night, 1)
    night.play(:confess)
  } else {
    keep_silent_until(edit night, 0)
    night.play(:surrender(clue(1, :motive)))
    night.play(:surrender(clue(0, :motive, :second)))
    night.play(:surrender(clue(1, :means)))
    keep_silent_until(edit night, 0)
    night.play(:surrender(clue(1, :opportunity)))
  }
}

pub fn movers_view(night: Night) -> View { night.view(night.scene.mover()) }

// Picks any legal move. A demand's six prices count as one, or they'd crowd out the other moves.
pub fn random_move(view: View, edit rng: random.Rng) -> Move {
  moves = view.legal_moves().filter(move => move is not :blackmail(_, 2..=6))
  move = rng.choice(moves) else panic("no legal move")
  if move is :blackmail(target, _) { :blackmail(target, 1 + rng.below(6)) } else { move }
}

pub data Step { before: Night, move: Move, after: Night }

// Deals a night and plays it to its end, with `pick` choosing everybody's moves.
pub fn play_night(
  headcount: Headcount,
  seed: Int,
  allows_blackmail: Bool = true,
  pick: fn(Night, edit random.Rng) -> Move,
) -> List<Step> {
  var night = dealt_night(headcount, seed, allows_blackmail), rng = random.stream(seed, 2)
  var steps = List<Step>()
  while not night.scene.is_over {
    before = night
    move = pick(before, edit rng)
    night.play(move)
    steps.push(Step { before, move, after: night })
  }

  steps
}

pub fn random_night(headcount: Headcount, seed: Int) -> List<Step> {
  play_night(headcount, seed, (night, edit rng) => random_move(movers_view(night), edit rng))
}

// Makes one move in a game, by `take_turn` if it's the player's.
pub fn advance(edit game: Game, take_turn: fn(edit Game) fails Refusal) {
  if game.night.scene.mover() == player { take_turn(edit game) } else { game.play_computer() }
}

pub fn finish_night(edit game: Game, take_turn: fn(edit Game) fails Refusal) {
  while not game.night.scene.is_over { advance(edit game, take_turn) }
}

pub fn finish_game(edit game: Game, take_turn: fn(edit Game) fails Refusal) {
  finish_night(edit game, take_turn)
  while not game.is_over() {
    game.start_next_night()
    finish_night(edit game, take_turn)
  }
}

// The player stays silent, or says no.
pub fn stonewall(edit game: Game) {
  game.play(if game.night.scene.whisper.replier() is none { :stay_silent } else { :reply(false) })
}
