// The interrogation as the suspects see it, and the moves that are open to them.
import ./board { Board, Deal, Plea, Price, owed }
import ./clues { Clue, Seat }
import ./detective { Question }

pub type Move =
  | stay_silent
  | confess
  | surrender(Clue)
  | propose(Seat)           // a pact, which the accused may whisper before answering
  | reply(accepts: Bool)    // to a proposal or a demand
  | warn(Seat)              // another whisper: a threat to hit back, which may be a bluff
  | blackmail(Seat, Price)  // the third: a demand for days, in return for silence

pub type Event =
  | asked(Question)
  | kept_silent(Question)
  | confessed(seat: Seat, plea: Plea)
  | betrayed(Betrayal)
  | convicted(Seat)
  | proposed(from: Seat, to: Seat)
  | replied(from: Seat, to: Seat, accepts: Bool)
  | warned(from: Seat, to: Seat)
  | demanded(from: Seat, to: Seat, price: Price)
  | paid(from: Seat, to: Seat, price: Price)
  | refused_to_pay(Seat)
  | backed_down(Seat, Threat)  // which everybody now takes to have been a bluff

pub type Threat = warning | demand

// Where the accused's one whisper at this question stands. Each seat is the other suspect's.
pub type Whisper =
  | unused
  | pact_offered(Seat)        // and not yet replied to
  | price_asked(Seat, Price)  // likewise
  | pact_made(Seat)
  | price_paid(Seat)
  | price_refused(Seat)
  | spent  // on a warning, or on an offer of a pact that was turned down

pub data Betrayal {
  deal: Deal,
  forfeit: Int,
  was_victim_sworn: Bool,
  broke_pact: Bool,
  repaid: Size = 0,  // to a victim who had bought the informer's silence
}

pub data PastNight { board: Board, events: List<Event> }

// All that has happened in the open. Nothing that depends on an unplayed clue may be added here,
// because every suspect is shown the whole of it.
pub data Scene {
  board: Board,
  question: Question,  // once the night is over, the last one that was asked
  events: List<Event>,
  whisper: Whisper = :unused,
  is_over: Bool = false,
  past: List<PastNight>,
  allows_blackmail: Bool,
}

// All that one suspect knows.
pub data View { seat: Seat, hand: List<Clue>, scene: Scene }

pub type Refusal =
  | night_is_over
  | nothing_to_confess
  | not_in_hand
  | case_is_closed
  | already_on_file
  | reply_first
  | nothing_proposed
  | no_such_suspect
  | already_whispered
  | already_in_pact
  | other_is_in_pact
  | already_warned
  | pay_or_refuse_first
  | no_blackmail
  | other_is_partner
  | already_blackmailed

// An answer ends the question. A whisper, or a reply to one, leaves it standing.
pub fn Move.is_answer(self) -> Bool { self is :stay_silent | :confess | :surrender(_) }

fn Move.informs_on(self, victim: Seat) -> Bool { self is :surrender(clue) and clue.about == victim }

pub fn Event.is_betrayal(self, informer: Seat, victim: Seat) -> Bool {
  self is :betrayed(betrayal)
    and betrayal.deal.informer == informer
    and betrayal.deal.clue.about == victim
}

pub fn Event.is_demand(self, blackmailer: Seat, target: Seat) -> Bool {
  self is :demanded(from, to, _) and from == blackmailer and to == target
}

pub fn Event.is_bluff(self, suspect: Seat) -> Bool {
  self is :backed_down(seat, _) and seat == suspect
}

// Says whether this suspect informed on a partner, or on somebody who had bought their silence.
pub fn Event.is_broken_word(self, suspect: Seat) -> Bool {
  self is :betrayed(betrayal)
    and betrayal.deal.informer == suspect
    and (betrayal.broke_pact or betrayal.repaid > 0)
}

// Returns who has to say yes or no before the question can be answered.
pub fn Whisper.replier(self) -> Seat? {
  if self is :pact_offered(seat) | :price_asked(seat, _) { seat } else { none }
}

// Returns the seat whose move it is.
pub fn Scene.mover(self) -> Seat { @whisper.replier() else @question.accused }

// A suspect's days over all the nights so far, including this one.
pub spec fn owed_in_all(scene: Scene, seat: Int) -> Int {
  scene.past.sum(night => owed(night.board, seat)) + owed(scene.board, seat)
}

pub fn Scene.total(self, seat: Seat) -> Int {
  claim result == owed_in_all(self, seat)

  @past.sum(night => night.board.days(seat)) + @board.days(seat)
}

// Counts the events that match, over all the nights so far, including this one.
pub fn Scene.count_in_game(self, matches: fn(Event) -> Bool) -> Int {
  @past.sum(night => night.events.count(matches)) + @events.count(matches)
}

pub fn Scene.cards_left(self, seat: Seat) -> Int {
  clues.hand_size - @board.deals.count(deal => deal.informer == seat)
}

// Returns how many more times the detective will accuse this suspect unprompted.
pub fn Scene.turns_left(self, seat: Seat) -> Int {
  detective.rounds - @events.count(
    event => event is :asked(asked) and asked.accused == seat and asked.betrayer is none
  )
}

// Says whether silence is sure to see this suspect through the night. One betrayal can lead to
// another, but a run of them takes somebody's turn and clue to start, and this suspect's silence
// ends it after one clue about them.
pub fn Scene.is_safe(self, suspect: Seat) -> Bool {
  chances = @board.seats().sum(seat => if seat == suspect { 0 } else { @chances_to_talk(seat) })
  chances < @board.missing(suspect).size
}

// Counts this suspect's turns, including the question now being put, as far as their clues last.
fn Scene.chances_to_talk(self, seat: Seat) -> Int {
  turns = @turns_left(seat) + if seat == @question.accused { 1 } else { 0 }
  min(turns, @cards_left(seat))
}

// Says why the mover, who holds this hand, can't make this move.
pub fn Scene.refusal(self, hand: [Clue], move: Move) -> Refusal? {
  if @is_over { return :night_is_over }
  if @whisper is :pact_offered(_) and move is not :reply(_) { return :reply_first }
  if @whisper is :price_asked(_, _) and move is not :reply(_) { return :pay_or_refuse_first }

  match move {
    :stay_silent => none
    :confess => if @question.offer.plea is none { :nothing_to_confess } else { none }
    :surrender(clue) if not hand.has(clue) => :not_in_hand
    :surrender(clue) if not @board.is_open(clue.about) => :case_is_closed
    :surrender(clue) => if @board.wants(clue) { none } else { :already_on_file }
    :propose(other) => @whisper_refusal(other) else @pact_refusal(other)
    :warn(other) => @whisper_refusal(other) else @warning_refusal(other)
    :blackmail(other, _) => @whisper_refusal(other) else @blackmail_refusal(other)
    :reply(_) => if @whisper.replier() is none { :nothing_proposed } else { none }
  }
}

fn Scene.whisper_refusal(self, other: Seat) -> Refusal? {
  if other == @mover() or other >= @board.standings.size { return :no_such_suspect }
  if @whisper is :unused { none } else { :already_whispered }
}

fn Scene.pact_refusal(self, other: Seat) -> Refusal? {
  if @board.has_pact(@mover()) { return :already_in_pact }
  if @board.has_pact(other) { :other_is_in_pact } else { none }
}

fn Scene.warning_refusal(self, other: Seat) -> Refusal? {
  if not @board.is_open(other) { return :case_is_closed }
  if @events.has(:warned(@mover(), other)) { :already_warned } else { none }
}

fn Scene.blackmail_refusal(self, other: Seat) -> Refusal? {
  if not @allows_blackmail { return :no_blackmail }
  if not @board.is_open(other) { return :case_is_closed }
  if @board.are_partners(@mover(), other) { return :other_is_partner }
  if @has_blackmailed(@mover(), other) { :already_blackmailed } else { none }
}

pub spec fn has_demanded(events: [Event], suspect: Seat, target: Seat) -> Bool {
  any event in events {
    event is :demanded(from, to, _) and from == suspect and to == target
  }
}

fn Scene.has_blackmailed(self, suspect: Seat, target: Seat) -> Bool {
  claim result == has_demanded(@events, suspect, target)

  @events.any(event => event.is_demand(suspect, target))
}

// The target has informed on this suspect at some time after being warned by them.
pub spec fn is_defied(events: [Event], suspect: Seat, target: Seat) -> Bool {
  any later, event in events {
    event is :betrayed(betrayal)
      and betrayal.deal.informer == target
      and betrayal.deal.clue.about == suspect
      and any earlier in 0..later { events[earlier] == :warned(suspect, target) }
  }
}

fn Scene.is_warning_defied(self, suspect: Seat, target: Seat) -> Bool {
  claim result == is_defied(@events, suspect, target)

  warned_at = @events.find(:warned(suspect, target)) else return false
  @events[warned_at..].any(event => event.is_betrayal(target, suspect))
}

// Says whether the accused has to hit back at this suspect now, or be caught bluffing: they've just
// been betrayed by them despite a warning, and have yet to make good on it. A payment or a pact at
// this question excuses that. Any pact between the two is that new, since the betrayal would have
// ended an older one.
pub fn Scene.is_warning_at_stake(self, target: Seat) -> Bool {
  accused = @question.accused
  @question.betrayer == target
    and @is_warning_defied(accused, target)
    and @board.is_open(target)
    and @whisper != :price_paid(target)
    and not @board.are_partners(accused, target)
    and not @board.deals.any(deal => deal.informer == accused and deal.clue.about == target)
}

// Returns the threat that this move shows to be a bluff. If it shows two, that's the warning.
pub fn Scene.bluff_shown_by(self, move: Move) -> Threat? {
  if not move.is_answer() { return none }
  if @question.betrayer is some(betrayer)
      and @is_warning_at_stake(betrayer)
      and not move.informs_on(betrayer) {
    return :warning
  }

  if @whisper is :price_refused(refuser) and not move.informs_on(refuser) { :demand } else { none }
}

pub fn View.legal_moves(self) -> List<Move> {
  claim every move in result { @scene.refusal(@hand, move) is none }

  var moves: List<Move> = [:stay_silent, :confess, :reply(true), :reply(false)]
  for clue in @hand { moves.push(:surrender(clue)) }
  for other in @scene.board.seats() {
    moves.extend([:propose(other), :warn(other)])
    for price in 1..=board.max_price { moves.push(:blackmail(other, price)) }
  }

  moves.filter(move => @scene.refusal(@hand, move) is none)
}

// Returns the suspects to whom the mover may whisper in this way.
pub fn View.targets(self, whisper_to: fn(Seat) -> Move) -> List<Seat> {
  @scene.board.seats().filter(seat => @scene.refusal(@hand, whisper_to(seat)) is none)
}
