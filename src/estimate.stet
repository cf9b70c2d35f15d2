// What one suspect can work out about the other hands, by counting clues and watching faces.
import ./board
import ./clues { Clue, Kind, Seat }
import ./detective
import ./reputation
import ./scene { View }

// Returns the chance that the holder has a clue that would add to the case against the target.
pub fn has_something_on(view: View, holder: Seat, target: Seat) -> F64 {
  counted = by_counting(view, holder, target, view.scene.board.missing(target))
  weighted = counted * tells(view, holder, target)

  // Bayes' rule. Without the inner parentheses, rounding can take a certainty above 1.
  weighted / (weighted + (1.0 - counted))
}

// Returns the chance that the holder has one particular piece that the case is missing.
pub fn has_piece(view: View, holder: Seat, target: Seat, kind: Kind) -> F64 {
  anything = by_counting(view, holder, target, view.scene.board.missing(target))
  if anything == 0.0 { return 0.0 }
  has_something_on(view, holder, target) * (by_counting(view, holder, target, [kind]) / anything)
}

// Supposes that the holder's hand was drawn at random from the clues that the viewer hasn't seen.
fn by_counting(view: View, holder: Seat, target: Seat, kinds: [Kind]) -> F64 {
  if holder == view.seat {
    return if view.hand.any(clue => proves(clue, target, kinds)) { 1.0 } else { 0.0 }
  }

  pool = unseen(view).filter(clue => clue.about != holder)
  harmless = pool.filter(clue => not proves(clue, target, kinds))
  harmless_weight = weight(view, harmless)
  harmful_weight = weight(view, pool.filter(clue => proves(clue, target, kinds)))
  var all_harmless = 1.0
  for drawn in 0..view.scene.cards_left(holder) {
    if drawn == harmless.size { return 1.0 }
    left = harmless_weight * F64(harmless.size - drawn) / F64(harmless.size)
    all_harmless *= left / (left + harmful_weight)
  }

  1.0 - all_harmless
}

// Not having been dealt a clue makes it likelier that somebody else was. That doesn't go for the
// clues about the viewer, who could never have been dealt them, so those count for less.
fn weight(view: View, unseen_clues: [Clue]) -> F64 {
  could_be_dealt = clues.per_suspect * (view.scene.board.headcount() - 1)
  about_viewer = unseen_clues.count(clue => clue.about == view.seat)
  F64(unseen_clues.size) - F64(about_viewer * clues.hand_size) / F64(could_be_dealt)
}

fn proves(clue: Clue, target: Seat, kinds: [Kind]) -> Bool {
  clue.about == target and kinds.has(clue.kind)
}

fn unseen(view: View) -> List<Clue> {
  board = view.scene.board
  clues.deck(board.headcount())
    .filter(clue => not view.hand.has(clue) and not board.deals.any(deal => deal.clue == clue))
}

// Puts the viewer in another suspect's place, with a typical hand for the one that they can't see.
// It's spread evenly over the clues that the other could be holding.
pub fn imagined_view(view: View, other: Seat) -> View {
  pool = unseen(view).filter(clue => clue.about != other)
  held = view.scene.cards_left(other)
  hand = List.filled_by(held, at => pool[(2 * at + 1) * pool.size / (2 * held)])
  View { seat: other, hand, scene: view.scene }
}

// Returns how much likelier the holder's behavior is if they have something on the target.
fn tells(view: View, holder: Seat, target: Seat) -> F64 {
  var likelihood = 1.0
  for event in view.scene.events {
    // Somebody who's betrayed and doesn't hit back probably can't.
    if event is :kept_silent(asked) and asked.accused == holder and asked.betrayer == target {
      likelihood *= 0.3
    }

    if event == :warned(holder, target) {
      likelihood *= 1.0 + 3.0 * reputation.credibility(view.scene, holder)
    }

    // A demand says less than a warning, since it may pay even with nothing behind it.
    if event.is_demand(holder, target) {
      likelihood *= 1.0 + reputation.credibility(view.scene, holder)
    }
  }

  likelihood
}

// Returns, for each piece that the case against the target is missing, the chance that somebody
// will surrender it tonight. The likeliest comes first.
pub fn leaks(view: View, target: Seat, missing: [Kind]) -> List<F64> {
  missing
    .map(kind => {
      var stays_hidden = 1.0
      for holder in view.scene.board.seats() {
        stays_hidden *= 1.0
          - has_piece(view, holder, target, kind) * will_talk(view, holder, target)
      }

      1.0 - stays_hidden
    })
    .sorted_by(chance => -chance)
}

// Returns the chance that a suspect who holds a piece gets around to surrendering it.
fn will_talk(view: View, holder: Seat, target: Seat) -> F64 {
  scene = view.scene
  each_turn = if scene.board.standings[holder].is_sworn { 0.3 } else { 0.55 }
  turns = F64(scene.turns_left(holder)) + 0.7  // Anybody may be betrayed, and get an extra turn.
  restraint = if scene.board.owes_silence(holder, target) {
    reputation.trust(scene, holder)
  } else {
    0.0
  }

  (1.0 - (1.0 - each_turn).pow(turns)) * (1.0 - restraint)
}

// Returns the sentence to expect from a case whose missing pieces have these chances of leaking.
// It allows for the suspect confessing part way, if that's cheaper than waiting.
pub fn expected_sentence(leaks: [F64]) -> F64 {
  var days = F64(board.conviction_days)
  for on_file, chance in reverse leaks {
    days = min(days * chance, F64(detective.usual_plea(Kind.all.size - leaks.size + on_file)))
  }

  days
}
