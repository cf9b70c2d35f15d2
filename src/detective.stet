// The detective, who decides whom to accuse next and what to offer. He sees only the board.
import random
import ./board { Board, Leniency, Plea, is_surrendered }
import ./clues { Headcount, Seat }

pub const rounds = 3

// The plea is none for a suspect whose case is closed, who has nothing left to confess.
pub data Offer { leniency: Leniency, plea: Plea? }

// Why the offer has moved since the last question.
pub type Mood = fresh | eager | smug | muddled

pub data Question {
  round: Int,
  accused: Seat,
  offer: Offer,
  mood: Mood,
  betrayer: Seat?,  // who has just informed on the accused, if that's why they're being asked
}

data Appointment { round: Int, seat: Seat }

pub type Detective { rng: random.Rng, agenda: List<Appointment> }

// He accuses everybody once a round, in a new order each time.
pub fn Detective.new(headcount: Headcount, take rng: random.Rng) -> Detective {
  var agenda = List<Appointment>(), order = clues.seats(headcount)
  for round in 1..=rounds {
    rng.shuffle(edit order)
    if agenda.last()?.seat == order[0] { order.swap(0, 1) }  // Nobody is due twice running.
    for seat in order { agenda.push(Appointment { round, seat }) }
  }

  Detective { rng, agenda }
}

pub fn Detective.first_question(edit self, board: Board) -> Question {
  Appointment { round, seat } = @agenda.remove(0)
  offer = Offer { leniency: 1 + @rng.below(3), plea: @plea(board, seat) }
  Question { round, accused: seat, offer, mood: :fresh, betrayer: none }
}

// Follows a silence or a confession. Returns none when the last round is over, or when
// there's no case left to solve.
pub fn Detective.move_on(edit self, board: Board, previous: Question) -> Question? {
  claim if result is some(next) { next.offer.leniency != previous.offer.leniency }
  claim (result is none)
    == ((old @agenda).is_empty()
      or every standing in board.standings { standing.verdict is not :unproven })

  if @agenda.is_empty() or not board.seats().any(seat => board.is_open(seat)) { return none }
  Appointment { round, seat } = @agenda.remove(0)
  (leniency, mood) = @haggle(previous.offer.leniency, :eager)
  offer = Offer { leniency, plea: @plea(board, seat) }
  Question { round, accused: seat, offer, mood, betrayer: none }
}

// Follows a betrayal. The victim is asked out of turn, and keeps their place on the agenda too.
pub fn Detective.turn_on(edit self, board: Board, previous: Question, victim: Seat) -> Question {
  claim result.offer.leniency != previous.offer.leniency
  claim result.accused == victim and result.betrayer == previous.accused

  (leniency, mood) = @haggle(previous.offer.leniency, :smug)
  offer = Offer { leniency, plea: @plea(board, victim) }
  Question { round: previous.round, accused: victim, offer, mood, betrayer: previous.accused }
}

// The offer rises while nobody talks, and falls when somebody does. Now and then, and whenever it
// would leave its range, he loses his place and names some other number.
fn Detective.haggle(edit self, previous: Leniency, mood: Mood) -> (Leniency, Mood) {
  claim result.0 != previous

  step = if @rng.below(4) == 0 { 2 } else { 1 }
  moved = if mood is :smug { previous - step } else { previous + step }
  if Leniency.of(moved) is some(leniency) and @rng.below(6) > 0 { return (leniency, mood) }

  other = 1 + @rng.below(5)
  (if other < previous { other } else { other + 1 }, :muddled)
}

// The more he has on file, the more a confession costs.
pub fn usual_plea(on_file: Int) -> Int { 9 + on_file }

// There's a plea exactly when the case is open: 9 days and 1 for each clue on file, give or take 2.
pub spec fn is_fair_plea(plea: Plea?, board: Board, seat: Seat) -> Bool {
  is_open = board.standings.get(seat)?.verdict == :unproven
  days = plea else return not is_open
  on_file = clues.Kind.all.count(kind => is_surrendered(board.deals, seat, kind))
  is_open and 7 + on_file <= days <= 11 + on_file
}

fn Detective.plea(edit self, board: Board, seat: Seat) -> Plea? {
  claim is_fair_plea(result, board, seat)

  if not board.is_open(seat) { return none }
  on_file = clues.Kind.all.size - board.missing(seat).size
  Plea(usual_plea(on_file) + @rng.between(-2, 2))
}
