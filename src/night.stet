// One night's interrogation about one pie. This is the only module that can read every hand.
import random
import ./board { Board, Deal, Price, owed }
import ./clues { Clue, Headcount, Seat }
import ./detective { Detective, Question, is_fair_plea }
import ./scene { Betrayal, Move, PastNight, Scene, Threat, View, Whisper, has_demanded, is_defied }

pub type Night { pub readonly scene: Scene, hands: List<List<Clue>>, detective: Detective }

// An accused suspect whose case is open can always confess.
spec fn offers_fair_plea(scene: Scene) -> Bool {
  scene.is_over or is_fair_plea(scene.question.offer.plea, scene.board, scene.question.accused)
}

// The detective has a generator of his own, so that what he says gives nothing away about the deal.
pub fn Night.new(
  take hands: List<List<Clue>>,
  take detective_rng: random.Rng,
  take past: List<PastNight> = [],
  allows_blackmail: Bool = true,
) -> Night {
  claim result.hands == old hands
  claim offers_fair_plea(result.scene)

  // Nobody has whispered or been betrayed yet.
  claim result.scene.whisper is :unused
  claim result.scene.events == [:asked(result.scene.question)]
    and result.scene.question.betrayer is none

  headcount = Headcount(hands.size)
  board = Board.new(headcount)
  var detective = Detective.new(headcount, detective_rng)
  question = detective.first_question(board)
  scene = Scene { board, question, events: [:asked(question)], past, allows_blackmail }
  Night { scene, hands, detective }
}

pub fn Night.view(self, seat: Seat) -> View {
  claim result.seat == seat and result.hand == @hands[seat] and result.scene == @scene

  View { seat, hand: @hands[seat], scene: @scene }
}

// However the other hands are changed, a suspect sees just the same.
pub proof fn other_hands_are_hidden(a: Night, b: Night, seat: Seat) {
  require seat < a.hands.size and seat < b.hands.size
  require identical(a.scene, b.scene) and a.hands[seat] == b.hands[seat]

  claim identical(a.view(seat), b.view(seat))
}

pub spec fn differ_only_in_hands(a: Night, b: Night) -> Bool {
  identical(a, Night { ..b, hands: a.hands })
}

// Nothing about the hands gets into the scene as it's set up, or as a move is played.
pub fn the_deal_gives_nothing_away(
  hands: List<List<Clue>>,
  other_hands: List<List<Clue>>,
  rng: random.Rng,
  past: List<PastNight>,
  allows_blackmail: Bool,
) -> ProofOnly<Bool> {
  require hands.size == other_hands.size
  claim result

  a = Night.new(hands, rng, past, allows_blackmail)
  b = Night.new(other_hands, rng, past, allows_blackmail)
  proof_only(differ_only_in_hands(a, b))
}

pub fn a_move_gives_nothing_away(
  night: Night,
  take other_hands: List<List<Clue>>,
  move: Move,
) -> ProofOnly<Bool> {
  claim result

  var a = copy night, b = Night { ..night, hands: other_hands }
  a.play(move) catch _ { return proof_only(true) }
  b.play(move) catch _ { return proof_only(true) }

  // It's much quicker to prove for one kind of move at a time.
  prove differ_only_in_hands(a, b) by { cases move }
  proof_only(differ_only_in_hands(a, b))
}

spec fn bluffs(scene: Scene, seat: Seat, threat: Threat) -> Int {
  scene.events.count(event => event == :backed_down(seat, threat))
}

// The accused has been betrayed by somebody they had already warned, whose case is open and who
// hasn't just paid them or made a pact with them, and even after this answer will have given no
// clue about them tonight.
spec fn drops_warning(scene: Scene, move: Move) -> Bool {
  accused = scene.question.accused
  betrayer = scene.question.betrayer else return false
  (move is :stay_silent | :confess or (move is :surrender(clue) and clue.about != betrayer))
    and is_defied(scene.events, accused, betrayer)
    and scene.board.standings.get(betrayer)?.verdict == :unproven
    and every deal in scene.board.deals { deal.informer != accused or deal.clue.about != betrayer }
    and scene.whisper != :price_paid(betrayer)
    and scene.board.standings.get(accused)?.partner != betrayer
}

// The accused has just been refused, and answers with anything but a clue about the refuser.
spec fn drops_demand(scene: Scene, move: Move) -> Bool {
  :price_refused(refuser) = scene.whisper else return false
  move is :stay_silent | :confess or (move is :surrender(clue) and clue.about != refuser)
}

spec fn called_bluff(scene: Scene, move: Move) -> Threat? {
  if drops_warning(scene, move) {
    :warning
  } else if drops_demand(scene, move) {
    :demand
  } else {
    none
  }
}

// Only a clue about the refuser makes good on a demand, and that's never a clue about a partner.
pub fn a_refuser_is_no_partner(take night: Night, target: Seat, price: Price) -> Bool {
  claim result

  night.play(:blackmail(target, price)) catch _ { return true }
  night.play(:reply(false)) catch _ { return false }
  scene = night.scene
  scene.whisper == :price_refused(target)
    and not scene.board.are_partners(scene.question.accused, target)
}

spec fn hush_added(before: Board, after: Board, seat: Int) -> Int {
  (after.standings.get(seat)?.hush else 0) - (before.standings.get(seat)?.hush else 0)
}

spec fn whisper_after(whisper: Whisper, move: Move) -> Whisper {
  match (move, whisper) {
    (:propose(other), _) => :pact_offered(other)
    (:blackmail(other, price), _) => :price_asked(other, price)
    (:reply(true), :pact_offered(other)) => :pact_made(other)
    (:reply(true), :price_asked(other, _)) => :price_paid(other)
    (:reply(false), :price_asked(other, _)) => :price_refused(other)
    (:reply(_) | :warn(_), _) => :spent
    (:stay_silent | :confess | :surrender(_), _) => :unused
  }
}

// Makes a move for the suspect whose turn it is, or fails with a Refusal.
pub fn Night.play(edit self, move: Move) {
  spec asked = old @scene.question
  spec accused = asked.accused
  spec before = old @scene.board
  spec whisper = old @scene.whisper
  spec awaits_answer =
    not old @scene.is_over and whisper is not :pact_offered(_) | :price_asked(_, _)

  claim if fails { identical(self, old self) }
  claim @scene.past == old @scene.past and @scene.allows_blackmail == old @scene.allows_blackmail
  claim if succeeds { @scene.events.size > (old @scene.events).size }
  claim if offers_fair_plea(old @scene) { offers_fair_plea(@scene) }

  // Nobody is ever forced to talk, to confess, to accept a pact or to pay.
  claim if move is :stay_silent { succeeds == awaits_answer }
  claim if move is :reply(_) { succeeds == (not old @scene.is_over and not awaits_answer) }

  // A clue that the detective wants is always accepted from the suspect who holds it, at the price
  // that he named. Its victim is then free to talk, and is asked next.
  claim if move is :surrender(clue) and awaits_answer {
    succeeds == ((old @hands)[accused].has(clue) and before.wants(clue))
  }

  claim if succeeds and move is :surrender(clue) {
    @scene.board.deals
        == before.deals + [Deal { informer: accused, clue, leniency: asked.offer.leniency }]
      and owed(@scene.board, accused)
        == owed(before, accused)
          - asked.offer.leniency
          + before.forfeit(accused, clue.about)
          + hush_added(before, @scene.board, accused)
      and not @scene.board.standings[clue.about].is_sworn
      and @scene.board.standings[clue.about].partner != accused
      and @scene.mover() == clue.about
      and not @scene.is_over
  }

  claim move is :surrender(_) or @scene.board.deals == before.deals

  // A clue leaves a hand only by being surrendered, and none ever joins one.
  claim @hands.size == (old @hands).size
  claim every seat, hand in @hands {
    every clue: Clue {
      hand.has(clue)
        == ((old @hands)[seat].has(clue)
          and not (succeeds and seat == accused and move == :surrender(clue)))
    }
  }

  // Only informing, or being informed on, ends an oath.
  claim every seat, standing in @scene.board.standings {
    standing.is_sworn
      == (before.standings[seat].is_sworn
        and not (succeeds and move is :surrender(clue) and (seat == accused or seat == clue.about)))
  }

  // A confession costs the plea that was offered, and nobody is put down as confessing otherwise.
  claim if move is :confess and awaits_answer and asked.offer.plea is some(plea) {
    succeeds
      and @scene.board.standings[accused].verdict == :confessed(plea)
      and owed(@scene.board, accused) == owed(before, accused) + plea
  }

  claim every seat, standing in @scene.board.standings {
    standing.verdict == before.standings[seat].verdict
      or (before.standings[seat].verdict is :unproven
        and (standing.verdict is :convicted or (move is :confess and seat == accused)))
  }

  // Nobody else's days change, unless this move convicts them, apart from hush money.
  claim every seat, standing in @scene.board.standings {
    seat == accused
      or owed(@scene.board, seat)
        == owed(before, seat)
          + hush_added(before, @scene.board, seat)
          + if standing.verdict == before.standings[seat].verdict {
            0
          } else {
            board.conviction_days
          }
  }

  claim move is :confess | :surrender(_)
    or owed(@scene.board, accused)
      == owed(before, accused) + hush_added(before, @scene.board, accused)

  // Hush money moves only when the suspect who was asked says yes, by just the price asked, and
  // when a blackmailer informs on somebody whose payment stands, by twice that payment.
  claim every seat, standing in @scene.board.standings {
    standing.hush
      == before.standings[seat].hush + match move {
        :reply(true) if succeeds and whisper is :price_asked(payer, price) and seat == payer =>
          price
        :reply(true) if succeeds and whisper is :price_asked(_, price) and seat == accused => -price
        :surrender(clue) if succeeds and seat == accused =>
          2 * (before.standings[accused].paid_by[clue.about] else 0)
        :surrender(clue) if succeeds and seat == clue.about =>
          -2 * (before.standings[accused].paid_by[seat] else 0)
        else => 0
      }
  }

  // A payment stands from that yes until either side informs on the other, so it's repaid once at
  // most.
  claim every seat, standing in @scene.board.standings {
    every payer: Seat {
      standing.paid_by[payer] == match move {
        :reply(true)
          if succeeds
            and whisper is :price_asked(target, price)
            and seat == accused
            and payer == target => some(price)
        :surrender(clue) if succeeds and seat == accused and payer == clue.about => none
        :surrender(clue) if succeeds and seat == clue.about and payer == accused => none
        else => before.standings[seat].paid_by[payer]
      }
    }
  }

  // The record shows a demand with its price, and then the reply, until one more move is made.
  claim if succeeds {
    last = @scene.events.last()
    match @scene.whisper {
      :price_asked(target, price) => last == :demanded(accused, target, price)
      :price_paid(payer) => last is some(:paid(from, _, _)) and from == payer
      :price_refused(refuser) => last == :refused_to_pay(refuser)
      else => last is not some(:demanded(_, _, _) | :paid(_, _, _) | :refused_to_pay(_))
    }
  }

  // The offer stands until it's answered, and then it changes.
  claim if succeeds and not @scene.is_over {
    if move is :stay_silent | :confess | :surrender(_) {
      @scene.question.offer.leniency != asked.offer.leniency
    } else {
      @scene.question == asked
    }
  }

  // The accused may whisper once before answering: a pact if neither side has one, a first warning
  // to a suspect whose case is open, or a first demand of one who isn't their partner either.
  spec may_whisper = not old @scene.is_over and whisper is :unused
  claim if move is :propose(other) {
    succeeds
      == (may_whisper
        and other != accused
        and other < before.standings.size
        and before.standings[accused].partner is none
        and before.standings[other].partner is none)
  }

  claim if move is :warn(other) {
    succeeds
      == (may_whisper
        and other != accused
        and other < before.standings.size
        and before.standings[other].verdict is :unproven
        and not (old @scene.events).has(:warned(accused, other)))
  }

  claim if move is :blackmail(other, _) {
    succeeds
      == (may_whisper
        and old @scene.allows_blackmail
        and other != accused
        and other < before.standings.size
        and before.standings[other].verdict is :unproven
        and before.standings[accused].partner != other
        and not has_demanded(old @scene.events, accused, other))
  }

  claim every suspect: Seat, target: Seat {
    has_demanded(@scene.events, suspect, target)
      == (has_demanded(old @scene.events, suspect, target)
        or (succeeds and suspect == accused and move is :blackmail(other, _) and other == target))
  }

  // A whisper is used up until the next question, and only the suspect who was offered a pact or
  // asked to pay gets to reply.
  claim if succeeds { @scene.whisper == whisper_after(whisper, move) }

  // A pact begins when it's accepted, and lasts until one side informs on the other.
  claim every seat, standing in @scene.board.standings {
    partner = before.standings[seat].partner
    standing.partner == match move {
      :reply(true) if succeeds and whisper is :pact_offered(other) and seat == accused =>
        some(other)
      :reply(true) if succeeds and whisper is :pact_offered(other) and seat == other =>
        some(accused)
      :surrender(clue) if succeeds and seat == accused and partner == clue.about => none
      :surrender(clue) if succeeds and seat == clue.about and partner == accused => none
      else => partner
    }
  }

  // The record has just the warnings that were given, and shows which of them have been defied.
  claim every suspect: Seat, target: Seat {
    @scene.events.has(:warned(suspect, target))
      == ((old @scene.events).has(:warned(suspect, target))
        or (succeeds and suspect == accused and move == :warn(target)))
  }

  claim every suspect: Seat, target: Seat {
    is_defied(@scene.events, suspect, target)
      == (is_defied(old @scene.events, suspect, target)
        or (succeeds
          and target == accused
          and (move is :surrender(clue) and clue.about == suspect)
          and (old @scene.events).has(:warned(suspect, target))))
  }

  // The next question names a betrayer exactly when it follows a betrayal.
  claim if succeeds and not @scene.is_over and move is :stay_silent | :confess | :surrender(_) {
    @scene.question.betrayer == if move is :surrender(_) { some(accused) } else { none }
  }

  // A bluff is put on record when it's called, and nobody is taken for a bluffer otherwise.
  claim every seat: Seat, threat: Threat {
    bluffs(@scene, seat, threat)
      == bluffs(old @scene, seat, threat)
        + if succeeds and seat == accused and called_bluff(old @scene, move) == threat {
          1
        } else {
          0
        }
  }

  // Sparing a partner is never taken for backing down from a warning.
  claim if asked.betrayer is not none and before.standings.get(accused)?.partner == asked.betrayer {
    bluffs(@scene, accused, :warning) == bluffs(old @scene, accused, :warning)
  }

  // It goes after all of the answer that shows it. Only the next question, if any, comes later.
  claim if succeeds and called_bluff(old @scene, move) is some(threat) {
    size = @scene.events.size
    if @scene.is_over {
      @scene.events[size - 1] == :backed_down(accused, threat)
    } else {
      @scene.events[size - 2] == :backed_down(accused, threat)
        and @scene.events[size - 1] == :asked(@scene.question)
    }
  }

  if @scene.refusal(@hands[@scene.mover()], move) is some(refusal) { fail refusal }

  // This is judged before the answer changes the board, though it's recorded afterward.
  bluff = @scene.bluff_shown_by(move)

  // It's much quicker to prove this here, before the move adds events of its own.
  prove bluff == called_bluff(old @scene, move)

  match move {
    :stay_silent => @scene.events.push(:kept_silent(@scene.question))
    :confess => @confess()
    :surrender(clue) => @surrender(clue)
    :propose(other) => @propose(other)
    :reply(accepts) => @reply(accepts)
    :warn(other) => @warn(other)
    :blackmail(other, price) => @blackmail(other, price)
  }

  // Likewise, it's quicker to show that the move added no bluff before the real one is added.
  prove every seat: Seat, threat: Threat {
    bluffs(@scene, seat, threat) == bluffs(old @scene, seat, threat)
  }

  if bluff is some(threat) {
    @scene.events.push(:backed_down(@scene.question.accused, threat))
  }

  if move.is_answer() { @scene.whisper = :unused }
  match move {
    :stay_silent | :confess => @move_on()
    :surrender(clue) => @ask(@detective.turn_on(@scene.board, @scene.question, clue.about))
    :propose(_) | :reply(_) | :warn(_) | :blackmail(_, _) => {}  // The question still stands.
  }
}

fn Night.confess(edit self) {
  seat = @scene.question.accused
  plea = @scene.question.offer.plea else panic("a confession is refused unless there's a plea")
  @scene.board.confess(seat, plea)
  @scene.events.push(:confessed(seat, plea))
}

fn Night.surrender(edit self, clue: Clue) {
  proved require @scene.board.wants(clue)

  question = @scene.question
  victim = clue.about
  deal = Deal { informer: question.accused, clue, leniency: question.offer.leniency }
  forfeit = @scene.board.forfeit(deal.informer, victim)
  broke_pact = @scene.board.are_partners(deal.informer, victim)
  was_victim_sworn = @scene.board.standings[victim].is_sworn
  repaid = @scene.board.repayment(deal.informer, victim)

  @hands[deal.informer].retain(held => held != clue)
  @scene.board.surrender(deal)
  @scene.events.push(:betrayed(Betrayal { deal, forfeit, was_victim_sworn, broke_pact, repaid }))
  if not @scene.board.is_open(victim) { @scene.events.push(:convicted(victim)) }
}

fn Night.propose(edit self, other: Seat) {
  @scene.events.push(:proposed(@scene.question.accused, other))
  @scene.whisper = :pact_offered(other)
}

fn Night.reply(edit self, accepts: Bool) {
  accused = @scene.question.accused
  match @scene.whisper {
    :pact_offered(other) => {
      if accepts { @scene.board.make_pact(accused, other) }
      @scene.events.push(:replied(other, accused, accepts))
      @scene.whisper = if accepts { :pact_made(other) } else { :spent }
    }
    :price_asked(other, price) if accepts => {
      @scene.board.buy_silence(other, accused, price)
      @scene.events.push(:paid(other, accused, price))
      @scene.whisper = :price_paid(other)
    }
    :price_asked(other, _) => {
      @scene.events.push(:refused_to_pay(other))
      @scene.whisper = :price_refused(other)
    }
    else => panic("a reply is refused unless one is due")
  }
}

fn Night.warn(edit self, other: Seat) {
  @scene.events.push(:warned(@scene.question.accused, other))
  @scene.whisper = :spent
}

fn Night.blackmail(edit self, other: Seat, price: Price) {
  @scene.events.push(:demanded(@scene.question.accused, other, price))
  @scene.whisper = :price_asked(other, price)
}

fn Night.move_on(edit self) {
  if @detective.move_on(@scene.board, @scene.question) is some(next) {
    @ask(next)
  } else {
    @scene.is_over = true
  }
}

fn Night.ask(edit self, question: Question) {
  @scene.question = question
  @scene.events.push(:asked(question))
}
