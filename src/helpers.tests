// Ways to set up a night, which several modules' tests share.
import random
import ./clues { Clue, Headcount, Kind, Seat }
import ./night { Night }
import ./scene { Move, View }

pub fn clue(about: Seat, kind: Kind) -> Clue { Clue { about, kind, version: :first } }

pub fn dealt_night(headcount: Headcount, seed: Int, allows_blackmail: Bool = true) -> Night {
  var rng = random.stream(seed, 0)
  Night.new(clues.deal(headcount, edit rng), random.stream(seed, 1), [], allows_blackmail)
}

// Each of three suspects holds a whole case against the next one, and the motive of the other.
pub fn circle_night(seed: Int = 1) -> Night {
  hands = clues.seats(3).map(
    seat => Kind.all.map(kind => clue((seat + 1) % 3, kind))
      + [Clue { about: (seat + 2) % 3, kind: :motive, version: :second }]
  )
  Night.new(hands, random.new(seed))
}

pub fn keep_silent_until(edit night: Night, seat: Seat) {
  while night.scene.mover() != seat { night.play(:stay_silent) }
}

// Picks any legal move. A demand's six prices count as one, or they'd crowd out the other moves.
pub fn random_move(view: View, edit rng: random.Rng) -> Move {
  moves = view.legal_moves().filter(move => move is not :blackmail(_, 2..=6))
  move = rng.choice(moves) else panic("no legal move")
  if move is :blackmail(target, _) { :blackmail(target, 1 + rng.below(6)) } else { move }
}
