// What each move should do, for the claims of Night.play. None of this runs. It states the rules
// again in its own words, so keep it apart from the code that it checks. Where a function has
// both a scene and a move, it's the scene from before that move.
import ./board { Price }
import ./clues { Seat }
import ./detective { is_fair_plea }
import ./scene { Event, Move, Scene, Threat, Whisper, has_demanded, is_defied }

// --- Answers ---

pub spec fn is_answer(move: Move) -> Bool { move is :stay_silent | :confess | :surrender(_) }

pub spec fn awaits_answer(scene: Scene) -> Bool {
  not scene.is_over and scene.whisper is not :pact_offered(_) | :price_asked(_, _)
}

// An accused suspect whose case is open can always confess.
pub spec fn offers_fair_plea(scene: Scene) -> Bool {
  scene.is_over or is_fair_plea(scene.question.offer.plea, scene.board, scene.question.accused)
}

pub spec fn informs(scene: Scene, move: Move, informer: Int, victim: Int) -> Bool {
  move is :surrender(clue) and informer == scene.question.accused and victim == clue.about
}

spec fn either_informs(scene: Scene, move: Move, a: Int, b: Int) -> Bool {
  informs(scene, move, a, b) or informs(scene, move, b, a)
}

spec fn is_open(scene: Scene, seat: Seat) -> Bool {
  scene.board.standings.get(seat)?.verdict == :unproven
}

spec fn partner_of(scene: Scene, seat: Seat) -> Seat? { scene.board.standings.get(seat)?.partner }

// --- Whispers ---

// The accused may whisper once before answering, to another suspect.
spec fn may_whisper(scene: Scene, other: Seat) -> Bool {
  not scene.is_over
    and scene.whisper is :unused
    and other != scene.question.accused
    and other < scene.board.standings.size
}

pub spec fn whisper_after(whisper: Whisper, move: Move) -> Whisper {
  match (move, whisper) {
    (:propose(other), _) => :pact_offered(other)
    (:blackmail(other, price), _) => :price_asked(other, price)
    (:reply(true), :pact_offered(other)) => :pact_made(other)
    (:reply(true), :price_asked(other, _)) => :price_paid(other)
    (:reply(false), :price_asked(other, _)) => :price_refused(other)
    (:reply(_) | :warn(_), _) => :spent
    (:stay_silent | :confess | :surrender(_), _) => :unused
  }
}

// --- Pacts ---

// Neither side has a pact already.
pub spec fn may_propose(scene: Scene, other: Seat) -> Bool {
  may_whisper(scene, other)
    and partner_of(scene, scene.question.accused) is none
    and partner_of(scene, other) is none
}

// A pact begins when it's accepted, and lasts until one side informs on the other.
pub spec fn partner_after(scene: Scene, move: Move, seat: Int, partner: Seat?) -> Seat? {
  accused = scene.question.accused
  if move is :reply(true) and scene.whisper is :pact_offered(other) {
    if seat == accused { return other }
    if seat == other { return accused }
  }

  if partner is some(other) and either_informs(scene, move, seat, other) { none } else { partner }
}

// --- Hush money ---

// It's the accused's first demand of a suspect whose case is open, and who isn't their partner.
pub spec fn may_demand(scene: Scene, other: Seat) -> Bool {
  accused = scene.question.accused
  may_whisper(scene, other)
    and scene.allows_blackmail
    and is_open(scene, other)
    and partner_of(scene, accused) != other
    and not has_demanded(scene.events, accused, other)
}

// Days move when the suspect who was asked says yes, by just the price asked, and when a
// blackmailer informs on somebody whose payment stands, by twice that payment.
pub spec fn hush_due(scene: Scene, move: Move, seat: Int) -> Int {
  accused = scene.question.accused
  if move is :reply(true) and scene.whisper is :price_asked(payer, price) {
    if seat == payer { return price }
    if seat == accused { return -price }
  }

  if move is :surrender(clue) and payment(scene, clue.about, accused) is some(price) {
    if seat == accused { return 2 * price }
    if seat == clue.about { return -2 * price }
  }

  0
}

spec fn payment(scene: Scene, payer: Seat, blackmailer: Int) -> Price? {
  standing = try scene.board.standings.get(blackmailer)
  standing.paid_by[payer]
}

// A payment stands from its yes until either side informs on the other, so it's repaid once at
// most.
pub spec fn payment_after(scene: Scene, move: Move, payer: Seat, blackmailer: Int) -> Price? {
  if move is :reply(true) and scene.whisper is :price_asked(target, price) {
    if payer == target and blackmailer == scene.question.accused { return price }
  }

  if either_informs(scene, move, payer, blackmailer) {
    none
  } else {
    payment(scene, payer, blackmailer)
  }
}

// The last event is a demand with its price, or the reply to one, just when the whisper says so.
pub spec fn is_on_record(whisper: Whisper, accused: Seat, last: Event?) -> Bool {
  match whisper {
    :price_asked(target, price) => last == :demanded(accused, target, price)
    :price_paid(payer) => last is some(:paid(from, _, _)) and from == payer
    :price_refused(refuser) => last == :refused_to_pay(refuser)
    else => last is not some(:demanded(_, _, _) | :paid(_, _, _) | :refused_to_pay(_))
  }
}

// --- Warnings and bluffs ---

// It's the accused's first warning to a suspect whose case is open.
pub spec fn may_warn(scene: Scene, other: Seat) -> Bool {
  may_whisper(scene, other)
    and is_open(scene, other)
    and not scene.events.has(:warned(scene.question.accused, other))
}

// The accused has been betrayed by somebody they had already warned, whose case is open and who
// hasn't just paid them or made a pact with them, and even after this answer will have given no
// clue about them tonight.
spec fn drops_warning(scene: Scene, move: Move) -> Bool {
  accused = scene.question.accused
  betrayer = scene.question.betrayer else return false
  is_answer(move)
    and not informs(scene, move, accused, betrayer)
    and is_defied(scene.events, accused, betrayer)
    and is_open(scene, betrayer)
    and every deal in scene.board.deals { deal.informer != accused or deal.clue.about != betrayer }
    and scene.whisper != :price_paid(betrayer)
    and partner_of(scene, accused) != betrayer
}

// The accused has just been refused, and answers with anything but a clue about the refuser.
spec fn drops_demand(scene: Scene, move: Move) -> Bool {
  :price_refused(refuser) = scene.whisper else return false
  is_answer(move) and not informs(scene, move, scene.question.accused, refuser)
}

pub spec fn called_bluff(scene: Scene, move: Move) -> Threat? {
  if drops_warning(scene, move) {
    :warning
  } else if drops_demand(scene, move) {
    :demand
  } else {
    none
  }
}

pub spec fn bluffs(scene: Scene, seat: Seat, threat: Threat) -> Int {
  scene.events.count(event => event == :backed_down(seat, threat))
}
