// What the player is told once play is over: the reveal after each night, and the game's ending.
import ./clues { Kind }
import ./estimate
import ./game { player }
import ./scene { View }
import ./screen { accounts }
import ./story { Narrator, days }

// Takes every seat's view, since the player may see the others' secrets once they no longer matter.
pub fn night_closing(narrator: Narrator, views: [View]) -> List<Text> {
  require views[player].scene.is_over

  var lines: List<Text> = [
    "",
    "Crumb put on somebody else's hat, and went home. Over the sink, it came out:",
  ]
  for view in views[1..] {
    name = narrator.subject(view.seat)
    kinds =
      Kind.all.filter(kind => view.hand.any(clue => clue.about == player and clue.kind == kind))
    held = if kinds.is_empty() {
      "nothing on you"
    } else {
      "your {listed(kinds.map(kind => copy kind.name))}"
    }

    lines.push("  {name} was holding {held}{hunch(view)}.")
  }

  lines + [""] + accounts(narrator, views[player].scene)
}

// Joins one or more words, as in "a, b and c".
fn listed(words: [Text]) -> Text {
  last = words[words.size - 1]
  if words.size == 1 { last } else { "{words[..words.size - 1].join(", ")} and {last}" }
}

fn hunch(view: View) -> Text {
  if not view.scene.board.is_open(view.seat) { return "" }

  // It's only a guess, so it's never told as a certainty.
  percent = min(100.0 * estimate.has_something_on(view, player, view.seat), 99.0)
  ", and was {percent.to_fixed(0)}% sure you could hit back"
}

pub fn ending(narrator: Narrator, totals: [Int]) -> List<Text> {
  winners = clues.seats(totals.size).filter(seat => game.is_winner(totals, seat))
  who = listed(winners.map(seat => narrator.subject(seat)))
  fewest = totals[winners[0]]
  outcome = if fewest < 0 { "{days(-fewest)} off" } else { "{days(fewest)} of dishes" }
  parting = if game.is_winner(totals, player) {
    "There's a pie cooling on the windowsill. Nobody would ever know."
  } else if totals[player] <= 0 {
    "You have no dishes to wash, and it still wasn't enough."
  } else {
    "You have {days(totals[player])} to think about it. The sink is that way."
  }

  ["", "=== {who} won, with {outcome} ===", parting]
}
