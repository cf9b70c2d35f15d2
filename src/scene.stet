// The interrogation as the suspects see it, and the moves that are open to them.
import ./board { Board, Deal, Plea }
import ./clues { Clue, Seat }
import ./detective { Question }

pub type Move = stay_silent | confess | surrender(Clue)

pub type Event =
  | asked(Question)
  | kept_silent(Question)
  | confessed(seat: Seat, plea: Plea)
  | betrayed(Betrayal)
  | convicted(Seat)

pub data Betrayal { deal: Deal, forfeit: Int, was_victim_sworn: Bool }

pub data PastNight { board: Board, events: List<Event> }

// All that has happened in the open. Nothing that depends on an unplayed clue may be added here,
// because every suspect is shown the whole of it.
pub data Scene {
  board: Board,
  question: Question,  // once the night is over, the last one that was asked
  events: List<Event>,
  is_over: Bool = false,
  past: List<PastNight>,
}

// All that one suspect knows.
pub data View { seat: Seat, hand: List<Clue>, scene: Scene }

pub type Refusal =
  | night_is_over
  | nothing_to_confess
  | not_in_hand
  | case_is_closed
  | already_on_file

// Returns the seat whose move it is.
pub fn Scene.mover(self) -> Seat { @question.accused }

// Returns a suspect's days over all the nights so far, including this one.
pub fn Scene.total(self, seat: Seat) -> Int {
  @past.sum(night => night.board.days(seat)) + @board.days(seat)
}

pub fn Scene.cards_left(self, seat: Seat) -> Int {
  clues.hand_size - @board.deals.count(deal => deal.informer == seat)
}

// Returns how many more times the detective will accuse this suspect unprompted.
pub fn Scene.turns_left(self, seat: Seat) -> Int {
  detective.rounds - @events.count(
    event => event is :asked(asked) and asked.accused == seat and asked.betrayer is none
  )
}

// Says why the mover, who holds this hand, can't make this move.
pub fn Scene.refusal(self, hand: [Clue], move: Move) -> Refusal? {
  if @is_over { return :night_is_over }
  match move {
    :stay_silent => none
    :confess => if @question.offer.plea is none { :nothing_to_confess } else { none }
    :surrender(clue) if not hand.has(clue) => :not_in_hand
    :surrender(clue) if not @board.is_open(clue.about) => :case_is_closed
    :surrender(clue) => if @board.wants(clue) { none } else { :already_on_file }
  }
}

pub fn View.legal_moves(self) -> List<Move> {
  var moves: List<Move> = [:stay_silent, :confess]
  for clue in @hand { moves.push(:surrender(clue)) }
  moves.filter(move => @scene.refusal(@hand, move) is none)
}
