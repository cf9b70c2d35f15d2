// How a computer suspect decides. It's given a View and nothing else, and weighs each move in days.
import random
import ./board { Price }
import ./cast { Character }
import ./clues { Clue, Seat }
import ./estimate { expected_sentence, leaks }
import ./reputation
import ./scene { Move, Scene, View }

// The days by which a suspect's judgment may be off, so that they can't be read like a book.
const whim = 0.8

// The days that it's worth not to be caught bluffing.
const pride = 1.5

// The chance of being paid at which a price counts as likely. A day more or less moves that chance
// by a lot, so on average the highest likely price is paid far more often, and the next far less.
const likely = 0.6

pub fn choose(view: View, character: Character, edit rng: random.Rng) -> Move uses nothing {
  // A move that was refused would crash the game.
  claim view.scene.is_over or view.scene.refusal(view.hand, result) is none

  // Nobody pays a blackmailer who has no clues left.
  claim if view.scene.whisper is :price_asked(_, _)
      and view.scene.cards_left(view.scene.question.accused) == 0 {
    result == :reply(false)
  }

  // Nobody gives days away while silence would see them through.
  claim if view.scene.is_safe(view.seat) {
    result != :confess and (result != :reply(true) or view.scene.whisper is not :price_asked(_, _))
  }

  match view.scene.whisper {
    :pact_offered(_) => best_of([:reply(true)], view, character, edit rng) else :reply(false)
    :price_asked(_, price) => :reply(pays(view, character, price, edit rng))
    else => whisper_or_answer(view, character, edit rng)
  }
}

fn whisper_or_answer(view: View, character: Character, edit rng: random.Rng) -> Move {
  moves = view.legal_moves()

  // A whisper doesn't use up the turn, so it comes before the answer.
  whispers = moves.filter(move => move is :propose(_) | :warn(_))
  if best_of(whispers, view, character, edit rng) is some(whisper) { return whisper }

  // Safety comes before profit. Weighed together, demands would crowd out nearly every warning.
  demands = moves.filter(
    move => move is :blackmail(other, price) and price == asking_price(view, character, other)
  )
  if best_of(demands, view, character, edit rng) is some(demand) { return demand }

  answers = moves.filter(move => move is :confess | :surrender(_))
  best_of(answers, view, character, edit rng) else :stay_silent
}

fn pays(view: View, character: Character, price: Price, edit rng: random.Rng) -> Bool {
  blackmailer = view.scene.question.accused
  if is_empty_threat(view.scene, blackmailer, view.seat) { return false }
  F64(price) < worth_of_silence(before_demand(view), character, blackmailer) + draw_whim(edit rng)
}

fn is_empty_threat(scene: Scene, blackmailer: Seat, target: Seat) -> Bool {
  scene.cards_left(blackmailer) == 0 or scene.is_safe(target)
}

// Takes back the demand that has just been made of the viewer, and its price with it. If a higher
// price could make a threat seem more serious, somebody might pay it who would refuse a lower one.
fn before_demand(take view: View) -> View {
  _ = view.scene.events.pop()
  view.scene.whisper = :unused
  view
}

// Returns the highest price that the target is likely to pay if the viewer asks now, or 0 if none
// is. It foresees `pays` with neither the target's whim nor their hand, which it would give away.
pub fn likely_price(view: View, target: Seat, character: Character) -> Int uses nothing {
  if is_empty_threat(view.scene, view.seat, target) { return 0 }

  // A whim is drawn evenly from -whim to whim, so it's above this one with a chance of `likely`.
  likely_whim = whim * (1.0 - 2.0 * likely)
  imagined = estimate.imagined_view(view, target)
  limit = worth_of_silence(imagined, character, view.seat) + likely_whim
  limit.to_int_clamped(0, board.max_price)
}

fn draw_whim(edit rng: random.Rng) -> F64 { whim * (2.0 * rng.float() - 1.0) }

// Returns none unless some move is better than doing nothing.
fn best_of(moves: [Move], view: View, character: Character, edit rng: random.Rng) -> Move? {
  claim if result is some(move) { moves.has(move) and not is_ruled_out(view, move) }

  var best: Move? = none, best_gain = 0.0
  for move in moves {
    // Even a move that's ruled out draws its whim, or the later ones would get other numbers, and
    // old seeds wouldn't replay.
    gain = gain_from(view, character, move) + draw_whim(edit rng)
    if gain > best_gain and not is_ruled_out(view, move) {
      best = move
      best_gain = gain
    }
  }

  best
}

fn is_ruled_out(view: View, move: Move) -> Bool {
  breaks_new_promise(view, move) or (move is :confess and view.scene.is_safe(view.seat))
}

// The rules allow it, but it would cost days for a clue that could have been sold with no promise.
fn breaks_new_promise(view: View, move: Move) -> Bool {
  view.scene.whisper is :pact_made(other) | :price_paid(other)
    and move is :surrender(clue)
    and clue.about == other
}

// Returns how many days better this move is than doing nothing.
fn gain_from(view: View, character: Character, move: Move) -> F64 {
  match move {
    :stay_silent | :reply(false) => 0.0
    :confess => gain_from_confessing(view, character)
    :surrender(clue) => gain_from_informing(view, character, clue)
    :reply(true) => gain_from_pact(view, character, view.scene.question.accused)
    :propose(other) => gain_from_pact(view, character, other) - reluctance_to_ask(view, other)
    :warn(other) => gain_from_warning(view, character, other)
    :blackmail(other, price) => gain_from_blackmail(view, character, other, price)
  }
}

fn gain_from_confessing(view: View, character: Character) -> F64 {
  plea = view.scene.question.offer.plea else panic("only a legal move is weighed")
  chances = leaks(view, view.seat, view.scene.board.missing(view.seat))
  expected_sentence_if_silent(chances) / character.nerve - F64(plea)
}

// Silence turns down this plea, but the next betrayal brings another unless it's the last.
fn expected_sentence_if_silent(chances: [F64]) -> F64 {
  chances[0] * expected_sentence(chances[1..])
}

fn gain_from_informing(view: View, character: Character, clue: Clue) -> F64 {
  scene = view.scene
  victim = clue.about
  repayment = scene.board.repayment(view.seat, victim)
  pay = F64(scene.question.offer.leniency - scene.board.forfeit(view.seat, victim) - repayment)
  advantage = rivalry(view, victim) * (damage(view, clue) - F64(repayment))
  cost = backlash(view, victim) / character.nerve + worth_of_waiting(view)
  pay + advantage + feelings(view, character, victim) - cost
}

// Returns the days that it's worth to betray this suspect for reasons of the heart.
fn feelings(view: View, character: Character, victim: Seat) -> F64 {
  scene = view.scene
  var worth = character.spite * reputation.grudge(scene, view.seat, victim)

  // Informing makes good on each of these threats, which any other answer would show to be a bluff.
  if scene.is_warning_at_stake(victim) { worth += pride }
  if scene.whisper == :price_refused(victim) { worth += pride }

  if scene.events.has(:warned(victim, view.seat)) { worth += 0.5 * character.spite }  // an insult
  if scene.board.owes_silence(view.seat, victim) { worth -= character.loyalty }
  worth
}

// Returns what a day added to this rival's total is worth, next to a day off one's own.
fn rivalry(view: View, rival: Seat) -> F64 {
  scene = view.scene
  others = scene.board.seats().filter(seat => seat != view.seat)
  is_ahead = others.all(seat => scene.total(rival) <= scene.total(seat))
  (if is_ahead { 1.5 } else { 0.75 }) / F64(others.size)
}

// Returns how much this clue adds to the sentence that its victim can expect.
fn damage(view: View, clue: Clue) -> F64 {
  missing = view.scene.board.missing(clue.about)
  rest = missing.filter(kind => kind != clue.kind)
  expected_sentence(leaks(view, clue.about, rest))
    - expected_sentence(leaks(view, clue.about, missing))
}

// Returns what it's likely to cost to hand the victim a free turn and a reason to use it.
fn backlash(view: View, victim: Seat) -> F64 {
  scene = view.scene
  has_vowed = scene.events.has(:warned(victim, view.seat))
  resolve = if scene.board.has_bought_silence(view.seat, victim) {
    1.0  // It would throw away what was paid, too.
  } else if has_vowed {
    0.55 + 0.45 * reputation.credibility(scene, victim)
  } else {
    0.55
  }

  rivalry(view, victim) * 2.0 + resolve * menace(view, victim)
}

// Returns the days that this suspect could be expected to add by surrendering one clue.
fn menace(view: View, other: Seat) -> F64 {
  if not view.scene.board.is_open(view.seat) { return 0.0 }
  chances = leaks(view, view.seat, view.scene.board.missing(view.seat))
  setback = expected_sentence(chances[1..]) - expected_sentence(chances)
  estimate.has_something_on(view, other, view.seat) * setback
}

// A clue is worth keeping for a better offer, unless there are more clues than turns to sell them.
fn worth_of_waiting(view: View) -> F64 {
  turns = view.scene.turns_left(view.seat)
  for_sale = view.hand.count(clue => view.scene.board.wants(clue))
  if turns == 0 { 0.0 } else if for_sale > turns { 1.0 } else { 2.0 }
}

// A pact buys the other's silence, if they can be trusted, with the clues that one could have sold.
fn gain_from_pact(view: View, character: Character, other: Seat) -> F64 {
  scene = view.scene
  safety = 1.4 * menace(view, other) * reputation.trust(scene, other) / character.nerve
  unsold = view.hand.count(clue => clue.about == other and scene.board.wants(clue))
  price_of_each = if character.loyalty > 0.0 { 0.9 } else { 0.4 }
  safety
    - price_of_each * F64(unsold)
    - character.spite * reputation.grudge(scene, view.seat, other)
}

// Nobody asks the same suspect twice in a night, or asks at all when the night is nearly over.
fn reluctance_to_ask(view: View, other: Seat) -> F64 {
  has_asked = view.scene.events.has(:proposed(view.seat, other))
  if has_asked or view.scene.turns_left(other) == 0 { F64.infinity() } else { 1.0 }
}

// Returns what the blackmailer's silence would be worth to the viewer, if it were offered now. It's
// worth less from somebody who has bluffed before, or who might talk anyway.
fn worth_of_silence(take view: View, character: Character, blackmailer: Seat) -> F64 {
  // The demand itself hints at what the blackmailer holds. No estimate reads its price.
  view.scene.events.push(:demanded(blackmailer, view.seat, 1))

  scene = view.scene
  resolve = 0.4 + 0.6 * reputation.credibility(scene, blackmailer)
  safety = 1.5 * menace(view, blackmailer) * resolve * reputation.trust(scene, blackmailer)
  safety / character.nerve
    - 0.5 * character.spite * reputation.grudge(scene, view.seat, blackmailer)
}

// The closer the target is to conviction, the higher the price. It doesn't depend on the hand, so
// it can't give a bluff away.
fn asking_price(view: View, character: Character, target: Seat) -> Int {
  character.greed + clues.Kind.all.size - view.scene.board.missing(target).size
}

// If it's paid, the clues about the target can't be sold. If it isn't, one has to be, or it's a
// bluff.
fn gain_from_blackmail(view: View, character: Character, target: Seat, price: Price) -> F64 {
  scene = view.scene
  if view.hand.is_empty() { return -F64.infinity() }

  sales = view.hand
    .filter(clue => clue.about == target and scene.board.wants(clue))
    .map(clue => gain_from_informing(view, character, clue))
  best_sale = sales.max_by(gain => gain) else -F64.infinity()
  if_paid = F64(price) * (1.0 + rivalry(view, target)) - max(best_sale, 0.0)
  if_refused = best_sale.clamp(-pride, 0.0)
  odds = (0.2 + 0.3 * reputation.credibility(scene, view.seat)) * reputation.trust(scene, view.seat)
  odds * if_paid + (1.0 - odds) * if_refused + 0.5 * character.bluster - 0.3
}

// A warning is for whoever seems most dangerous. A bluff puts one's credibility at stake.
fn gain_from_warning(view: View, character: Character, other: Seat) -> F64 {
  scene = view.scene
  is_needless = not scene.board.is_open(view.seat) or scene.board.owes_silence(other, view.seat)
  if is_needless or scene.turns_left(other) == 0 { return -F64.infinity() }

  is_bluff = not view.hand.any(clue => clue.about == other and scene.board.wants(clue))
  deterrence = 0.35 * menace(view, other) * reputation.credibility(scene, view.seat)
  deterrence + character.bluster - if is_bluff { 2.4 } else { 1.5 }
}
