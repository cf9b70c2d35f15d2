// One night's interrogation about one pie. This is the only module that can read every hand.
import random
import ./board { Board, Deal, Price, owed }
import ./clues { Clue, Headcount, Seat }
import ./detective { Detective, Question }
import ./rulebook { awaits_answer, bluffs, called_bluff, hush_due, offers_fair_plea }
import ./scene { Betrayal, Move, PastNight, Scene, Threat, View, has_demanded, is_defied }

pub type Night { pub readonly scene: Scene, hands: List<List<Clue>>, detective: Detective }

// The detective has a generator of his own, so that what he says gives nothing away about the deal.
pub fn Night.new(
  take hands: List<List<Clue>>,
  take detective_rng: random.Rng,
  take past: List<PastNight> = [],
  allows_blackmail: Bool = true,
) -> Night {
  claim result.hands == old hands
  claim offers_fair_plea(result.scene)

  // Nobody has whispered or been betrayed yet.
  claim result.scene.whisper is :unused
  claim result.scene.events == [:asked(result.scene.question)]
    and result.scene.question.betrayer is none

  headcount = Headcount(hands.size)
  board = Board.new(headcount)
  var detective = Detective.new(headcount, detective_rng)
  question = detective.first_question(board)
  scene = Scene { board, question, events: [:asked(question)], past, allows_blackmail }
  Night { scene, hands, detective }
}

pub fn Night.view(self, seat: Seat) -> View {
  claim result.seat == seat and result.hand == @hands[seat] and result.scene == @scene

  View { seat, hand: @hands[seat], scene: @scene }
}

// However the other hands are changed, a suspect sees just the same.
pub proof fn other_hands_are_hidden(a: Night, b: Night, seat: Seat) {
  require seat < a.hands.size and seat < b.hands.size
  require identical(a.scene, b.scene) and a.hands[seat] == b.hands[seat]

  claim identical(a.view(seat), b.view(seat))
}

pub spec fn differ_only_in_hands(a: Night, b: Night) -> Bool {
  identical(a, Night { ..b, hands: a.hands })
}

// Nothing about the hands gets into the scene as it's set up, or as a move is played.
pub fn the_deal_gives_nothing_away(
  hands: List<List<Clue>>,
  other_hands: List<List<Clue>>,
  rng: random.Rng,
  past: List<PastNight>,
  allows_blackmail: Bool,
) -> ProofOnly<Bool> {
  require hands.size == other_hands.size
  claim result

  a = Night.new(hands, rng, past, allows_blackmail)
  b = Night.new(other_hands, rng, past, allows_blackmail)
  proof_only(differ_only_in_hands(a, b))
}

pub fn a_move_gives_nothing_away(
  night: Night,
  take other_hands: List<List<Clue>>,
  move: Move,
) -> ProofOnly<Bool> {
  claim result

  var a = copy night, b = Night { ..night, hands: other_hands }
  a.play(move) catch _ { return proof_only(true) }
  b.play(move) catch _ { return proof_only(true) }

  // It's much quicker to prove for one kind of move at a time.
  prove differ_only_in_hands(a, b) by { cases move }
  proof_only(differ_only_in_hands(a, b))
}

// Makes a move for the suspect whose turn it is, or fails with a Refusal.
pub fn Night.play(edit self, move: Move) {
  spec before = old @scene
  spec accused = before.question.accused
  spec offer = before.question.offer

  // --- Every move ---
  claim if fails { identical(self, old self) }
  claim @scene.past == before.past and @scene.allows_blackmail == before.allows_blackmail
  claim if succeeds { @scene.events.size > before.events.size }

  // Nobody is ever forced to talk, to confess, to accept a pact or to pay.
  claim if move is :stay_silent { succeeds == awaits_answer(before) }
  claim if move is :reply(_) {
    succeeds == (not before.is_over and not awaits_answer(before))
  }

  // The question stands until it's answered. The next has another offer, and names a betrayer
  // exactly when it follows a betrayal.
  claim if succeeds and not @scene.is_over {
    if rulebook.is_answer(move) {
      @scene.question.offer.leniency != offer.leniency
        and @scene.question.betrayer == if move is :surrender(_) { some(accused) } else { none }
    } else {
      @scene.question == before.question
    }
  }

  // A whisper is used up until the next question, and waits for the reply of the suspect it names.
  claim if succeeds {
    @scene.whisper == rulebook.whisper_after(before.whisper, move)
  }

  // --- Clues ---
  // A clue that the detective wants is always accepted from the suspect who holds it, at the price
  // that he named. Its victim is then free to talk, and is asked next.
  claim if move is :surrender(clue) and awaits_answer(before) {
    succeeds == ((old @hands)[accused].has(clue) and before.board.wants(clue))
  }

  claim if succeeds and move is :surrender(clue) {
    @scene.board.deals
        == before.board.deals + [Deal { informer: accused, clue, leniency: offer.leniency }]
      and owed(@scene.board, accused)
        == owed(before.board, accused)
          - offer.leniency
          + before.board.forfeit(accused, clue.about)
          + hush_due(before, move, accused)
      and not @scene.board.standings[clue.about].is_sworn
      and @scene.board.standings[clue.about].partner != accused
      and @scene.mover() == clue.about
      and not @scene.is_over
  }

  claim move is :surrender(_) or @scene.board.deals == before.board.deals

  // A clue leaves a hand only by being surrendered, and none ever joins one.
  claim @hands.size == (old @hands).size
  claim every seat, hand in @hands {
    every clue: Clue {
      hand.has(clue)
        == ((old @hands)[seat].has(clue)
          and not (succeeds and seat == accused and move == :surrender(clue)))
    }
  }

  // Only informing, or being informed on, ends an oath.
  claim every seat, standing in @scene.board.standings {
    standing.is_sworn
      == (before.board.standings[seat].is_sworn
        and not (succeeds and move is :surrender(clue) and (seat == accused or seat == clue.about)))
  }

  // --- Verdicts and days ---
  // A confession costs the plea that was offered, and nobody is put down as confessing otherwise.
  claim if offers_fair_plea(before) { offers_fair_plea(@scene) }
  claim if move is :confess and awaits_answer(before) and offer.plea is some(plea) {
    succeeds
      and @scene.board.standings[accused].verdict == :confessed(plea)
      and owed(@scene.board, accused) == owed(before.board, accused) + plea
  }

  claim every seat, standing in @scene.board.standings {
    was = before.board.standings[seat].verdict
    standing.verdict == was
      or (was is :unproven
        and (standing.verdict is :convicted or (move is :confess and seat == accused)))
  }

  // No other days change, apart from hush money, unless this move convicts somebody.
  claim if succeeds and move is not :confess | :surrender(_) {
    owed(@scene.board, accused) == owed(before.board, accused) + hush_due(before, move, accused)
  }

  claim every seat, standing in @scene.board.standings {
    if succeeds and seat != accused {
      is_convicted = standing.verdict != before.board.standings[seat].verdict
      sentence = if is_convicted { board.conviction_days } else { 0 }
      owed(@scene.board, seat) == owed(before.board, seat) + hush_due(before, move, seat) + sentence
    }
  }

  // --- Pacts ---
  // A pact is offered, made and ended on just the rulebook's terms.
  claim if move is :propose(other) { succeeds == rulebook.may_propose(before, other) }
  claim every seat, standing in @scene.board.standings {
    partner = before.board.standings[seat].partner
    if succeeds {
      standing.partner == rulebook.partner_after(before, move, seat, partner)
    }
  }

  // --- Hush money ---
  // It's demanded, paid and repaid on just the rulebook's terms.
  claim if move is :blackmail(other, _) { succeeds == rulebook.may_demand(before, other) }
  claim every seat, standing in @scene.board.standings {
    if succeeds {
      standing.hush == before.board.standings[seat].hush + hush_due(before, move, seat)
        and every payer: Seat {
          standing.paid_by[payer] == rulebook.payment_after(before, move, payer, seat)
        }
    }
  }

  // The record has just the demands that were made, each with its price and then its reply.
  claim if succeeds {
    rulebook.is_on_record(@scene.whisper, accused, @scene.events.last())
  }

  claim every suspect: Seat, target: Seat {
    has_demanded(@scene.events, suspect, target)
      == (has_demanded(before.events, suspect, target)
        or (succeeds and suspect == accused and move is :blackmail(other, _) and other == target))
  }

  // --- Warnings ---
  // The record has just the warnings that were given, and shows which of them have been defied.
  claim if move is :warn(other) { succeeds == rulebook.may_warn(before, other) }
  claim every suspect: Seat, target: Seat {
    @scene.events.has(:warned(suspect, target))
      == (before.events.has(:warned(suspect, target))
        or (succeeds and suspect == accused and move == :warn(target)))
  }

  claim every suspect: Seat, target: Seat {
    is_defied(@scene.events, suspect, target)
      == (is_defied(before.events, suspect, target)
        or (succeeds
          and rulebook.informs(before, move, target, suspect)
          and before.events.has(:warned(suspect, target))))
  }

  // --- Bluffs ---
  // A bluff is put on record when it's called, and nobody is taken for a bluffer otherwise.
  claim every seat: Seat, threat: Threat {
    is_called = succeeds and seat == accused and called_bluff(before, move) == threat
    bluffs(@scene, seat, threat) == bluffs(before, seat, threat) + if is_called { 1 } else { 0 }
  }

  // It goes after all of the answer that shows it. Only the next question, if any, comes later.
  claim if succeeds and called_bluff(before, move) is some(threat) {
    size = @scene.events.size
    if @scene.is_over {
      @scene.events[size - 1] == :backed_down(accused, threat)
    } else {
      @scene.events[size - 2] == :backed_down(accused, threat)
        and @scene.events[size - 1] == :asked(@scene.question)
    }
  }

  // Sparing a partner is never taken for backing down from a warning.
  spec betrayer = before.question.betrayer
  claim if betrayer is not none and before.board.standings.get(accused)?.partner == betrayer {
    bluffs(@scene, accused, :warning) == bluffs(before, accused, :warning)
  }

  if @scene.refusal(@hands[@scene.mover()], move) is some(refusal) { fail refusal }

  // This is judged before the answer changes the board, though it's recorded afterward.
  bluff = @scene.bluff_shown_by(move)

  // It's much quicker to prove this here, before the move adds events of its own.
  prove bluff == called_bluff(before, move)

  match move {
    :stay_silent => @scene.events.push(:kept_silent(@scene.question))
    :confess => @confess()
    :surrender(clue) => @surrender(clue)
    :propose(other) => @propose(other)
    :reply(accepts) => @reply(accepts)
    :warn(other) => @warn(other)
    :blackmail(other, price) => @blackmail(other, price)
  }

  // Likewise, it's quicker to show that the move added no bluff before the real one is added.
  prove every seat: Seat, threat: Threat {
    bluffs(@scene, seat, threat) == bluffs(before, seat, threat)
  }

  if bluff is some(threat) {
    @scene.events.push(:backed_down(@scene.question.accused, threat))
  }

  if move.is_answer() { @scene.whisper = :unused }
  match move {
    :stay_silent | :confess => @move_on()
    :surrender(clue) => @ask(@detective.turn_on(@scene.board, @scene.question, clue.about))
    :propose(_) | :reply(_) | :warn(_) | :blackmail(_, _) => {}  // The question still stands.
  }
}

fn Night.confess(edit self) {
  seat = @scene.question.accused
  plea = @scene.question.offer.plea else panic("a confession is refused unless there's a plea")
  @scene.board.confess(seat, plea)
  @scene.events.push(:confessed(seat, plea))
}

fn Night.surrender(edit self, clue: Clue) {
  proved require @scene.board.wants(clue)

  question = @scene.question
  victim = clue.about
  deal = Deal { informer: question.accused, clue, leniency: question.offer.leniency }
  forfeit = @scene.board.forfeit(deal.informer, victim)
  broke_pact = @scene.board.are_partners(deal.informer, victim)
  was_victim_sworn = @scene.board.standings[victim].is_sworn
  repaid = @scene.board.repayment(deal.informer, victim)

  @hands[deal.informer].retain(held => held != clue)
  @scene.board.surrender(deal)
  @scene.events.push(:betrayed(Betrayal { deal, forfeit, was_victim_sworn, broke_pact, repaid }))
  if not @scene.board.is_open(victim) { @scene.events.push(:convicted(victim)) }
}

fn Night.propose(edit self, other: Seat) {
  @scene.events.push(:proposed(@scene.question.accused, other))
  @scene.whisper = :pact_offered(other)
}

fn Night.reply(edit self, accepts: Bool) {
  accused = @scene.question.accused
  match @scene.whisper {
    :pact_offered(other) => {
      if accepts { @scene.board.make_pact(accused, other) }
      @scene.events.push(:replied(other, accused, accepts))
      @scene.whisper = if accepts { :pact_made(other) } else { :spent }
    }
    :price_asked(other, price) if accepts => {
      @scene.board.buy_silence(other, accused, price)
      @scene.events.push(:paid(other, accused, price))
      @scene.whisper = :price_paid(other)
    }
    :price_asked(other, _) => {
      @scene.events.push(:refused_to_pay(other))
      @scene.whisper = :price_refused(other)
    }
    else => panic("a reply is refused unless one is due")
  }
}

fn Night.warn(edit self, other: Seat) {
  @scene.events.push(:warned(@scene.question.accused, other))
  @scene.whisper = :spent
}

fn Night.blackmail(edit self, other: Seat, price: Price) {
  @scene.events.push(:demanded(@scene.question.accused, other, price))
  @scene.whisper = :price_asked(other, price)
}

fn Night.move_on(edit self) {
  if @detective.move_on(@scene.board, @scene.question) is some(next) {
    @ask(next)
  } else {
    @scene.is_over = true
  }
}

fn Night.ask(edit self, question: Question) {
  @scene.question = question
  @scene.events.push(:asked(question))
}

// Only a clue about the refuser makes good on a demand, and that's never a clue about a partner.
pub fn a_refuser_is_no_partner(take night: Night, target: Seat, price: Price) -> Bool {
  claim result

  night.play(:blackmail(target, price)) catch _ { return true }
  night.play(:reply(false)) catch _ { return false }
  scene = night.scene
  scene.whisper == :price_refused(target)
    and not scene.board.are_partners(scene.question.accused, target)
}
