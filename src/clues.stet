// The clues, and how they're dealt.
import random

pub const min_suspects = 3
pub const max_suspects = 6
pub const hand_size = 4

pub type Headcount = Int where min_suspects <= it <= max_suspects
pub type Seat = Int where 0 <= it < max_suspects

// A case against a suspect is complete when it has a clue of every kind.
pub type Kind = motive | means | opportunity

// Two different clues prove each point, so whoever holds one may be beaten to the deal.
pub type Version = first | second

pub const per_suspect = Kind.all.size * Version.all.size

pub data Clue { about: Seat, kind: Kind, version: Version }

pub fn seats(headcount: Headcount) -> List<Seat> { List.filled_by(headcount, at => Seat(at)) }

pub fn deck(headcount: Headcount) -> List<Clue> {
  claim every clue in result { clue.about < headcount }

  var all = List<Clue>()
  for about in seats(headcount) {
    for kind in Kind.all {
      for version in Version.all { all.push(Clue { about, kind, version }) }
    }
  }

  all
}

spec fn share_no_clue(hands: [List<Clue>]) -> Bool {
  every a, hand in hands {
    every b, other in hands {
      a == b or every clue in hand { not other.has(clue) }
    }
  }
}

// Returns a hand for each seat, with no clue about its own holder. A third of the deck is left
// over, so nobody knows whether the case against them can be completed at all.
pub fn deal(headcount: Headcount, edit rng: random.Rng) -> List<List<Clue>> {
  claim result.size == headcount
  claim every seat, hand in result {
    every clue in hand { clue.about != seat and clue.about < headcount }
  }

  claim share_no_clue(result)

  var pile = deck(headcount), order = seats(headcount)
  rng.shuffle(edit order)  // Whoever draws first skews what's left, so no seat always does.

  var hands = List.filled(headcount, List<Clue>())
  for seat in order {
    invariant every clue in pile { clue.about < headcount }
    invariant every holder, held in hands {
      every clue in held {
        clue.about != holder and clue.about < headcount and not pile.has(clue)
      }
    }

    invariant share_no_clue(hands)

    hand = rng.sample(pile.filter(clue => clue.about != seat), hand_size)
    pile.retain(clue => not hand.has(clue))
    hands[seat] = hand.sorted_by(clue => (clue.about, Int(clue.kind), Int(clue.version)))
  }

  hands
}
