// A suspect is safe when silence is sure to see them through. A computer suspect who is safe
// neither confesses nor pays.
import server/scenarios
import ./cast { Character }
import ./clues { Headcount, Kind, Seat }
import ./computer { choice, likely_price, would_pay }
import ./guide { guides }
import ./helpers { circle_night, keep_silent_until, movers_view, play_night }
import ./main { output_of, text_after, typed }
import ./night { Night, with_offer }

// Returns every position of a random night. Nobody whispers or confesses, so that cases stay open
// and hands run out.
fn positions(headcount: Headcount, seed: Int) -> List<Night> {
  steps = play_night(headcount, seed, (night, edit rng) => {
    answers = movers_view(night).legal_moves().filter(move => move is :stay_silent | :surrender(_))
    rng.choice(answers) else panic("silence is always allowed")
  })

  steps.map(step => step.before)
}

// Plays on in silence, supposing that each of the others spends a clue on this seat at every turn.
fn could_be_convicted(take night: Night, seat: Seat) -> Bool {
  var held = night.scene.board.seats().map(each => night.view(each).hand.size)
  var on_file = night.scene.board.deals.count(deal => deal.clue.about == seat)
  while not night.scene.is_over {
    asked = night.scene.mover()
    if asked != seat and held[asked] > 0 {
      held[asked] -= 1
      on_file += 1
    }

    night.play(:stay_silent)
  }

  on_file >= 3
}

// --- Who is safe ---

test "whoever can't be convicted is safe, and turns down the cheapest plea and the lowest price" (
  headcount: Headcount,
  character: Character,
  seed: Int,
) {
  for night in positions(headcount, seed) {
    view = movers_view(night)
    for seat in view.scene.board.seats().filter(each => view.scene.board.is_open(each)) {
      is_safe = not could_be_convicted(night, seat)
      expect view.scene.is_safe(seat) == is_safe
      if is_safe and seat == view.seat {
        expect choice(with_offer(night, 1, 1).view(seat), character, seed) != :confess
      } else if is_safe {
        expect not would_pay(night, seat, 1, character, seed)
        expect likely_price(view, seat, character) == 0
      }
    }
  }
}

test "whatever the others do, a safe suspect who keeps silent stays safe, and isn't convicted" (
  headcount: Headcount,
  seed: Int,
) {
  for night in positions(headcount, seed) {
    view = movers_view(night)
    for seat in view.scene.board.seats().filter(each => view.scene.is_safe(each)) {
      for move in view.legal_moves().filter(each => seat != view.seat or each is :stay_silent) {
        var next = copy night
        next.play(move)
        expect next.scene.board.is_open(seat) and (next.scene.is_over or next.scene.is_safe(seat))
      }
    }
  }
}

test "the guide counts an extra turn that's under way, and not the suspect's own turns"
    with scenarios {
  output = output_of("--suspects 3 --seed 10", typed(["s", "no", "no", "s", "no", "s", "no"]))
  expect guides(output).last_items(2) == [
    "  Likely to pay, at most: Clem 2, Elspeth 0.",
    "  Likely to pay, at most: Clem 0, Elspeth 0.",
  ]
}

// --- Confessing ---

test "nobody confesses at the night's last question, when silence would end it" {
  // Seat 1 is one clue from conviction, and has been threatened by both of the others.
  var night = circle_night()
  for (seat, kind) in [(0, Kind.means), (2, Kind.motive)] {
    keep_silent_until(edit night, seat)
    night.play(:warn(1))
    given = night.view(seat).hand.first_where(held => held.about == 1 and held.kind == kind)
    night.play(:surrender(given else panic("not in the hand")))
  }

  while clues.seats(3).any(seat => night.scene.turns_left(seat) > 0) { night.play(:stay_silent) }
  expect night.scene.mover() == 1
  expect choice(with_offer(night, 1, 9).view(1), each(Character.all), each(0..10)) != :confess
}

test "Clem doesn't confess with one turn left against him, and two clues to go" with scenarios {
  output = output_of("--suspects 3 --seed 6816", typed(["s", "no", "no", "no", "s", "s"]))
  rest = text_after(output, "Crumb filed Clem's means (a nosebag full of crumbs).")
  expect rest.contains("Crumb wheeled on Clem.") and not rest.contains("Clem CONFESSED")
}

test "the player may confess at the night's last turn, though they're safe" with scenarios {
  output = output_of("--suspects 3 --seed 10", typed(["s", "no", "no", "s", "no", "s", "no", "c"]))
  rest = text_after(output, "\n  You CONFESSED, and got 12 days. Case closed.\n")
  expect rest.starts_with("\nCrumb put on somebody else's hat, and went home.")
  expect rest.contains("\n  You         7        12     0         0     0       19     19\n")
}

// --- Paying ---

test "Clem won't pay at the night's last turn, when it would take two more clues to convict him"
    with scenarios {
  demand = "b Clem {each(1, 5)}"
  lines = ["no", "b Dudley 2", "s", "b Agatha 1", "s", "s", "no", "no", demand[..], "s"]
  output = output_of("--seed 0", typed(lines))
  expect guides(output).last() == "  Likely to pay, at most: Clem 0."

  rest = text_after(output, "You leaned toward Clem")
  expect rest.lines()[1] == "  Clem refused to pay."
  expect rest.contains("said nothing.\n  You had threatened to talk, and the table noticed the")
  expect rest.contains("\n  Clem       7         0     4        -6    -2        3      3\n")
}

test "Basil still pays at the night's last turn, when one more clue would convict him"
    with scenarios {
  output = output_of("--seed 808", typed(["no", "s", "s", "b Basil 1"]))
  expect guides(output).last() == "  Likely to pay, at most: Basil 6, Dudley 0."
  expect output.contains("\n  Basil PAID you 1 day to keep quiet.\n")
}
