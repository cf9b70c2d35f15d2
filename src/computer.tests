import ./board
import ./detective
import ./clues { Headcount, Kind }
import ./helpers { circle_night, clue, dealt_night, keep_silent_until }

// Returns the view with another offer on the table.
fn offered(take view: View, leniency: board.Leniency, plea: board.Plea) -> View {
  view.scene.question.offer = detective.Offer { leniency, plea }
  view
}

fn choice(view: View, character: Character, seed: Int) -> Move {
  var rng = random.new(seed)
  choose(view, character, edit rng)
}

test "computer suspects make only legal moves, to the end of the night" (
  headcount: Headcount,
  character: Character,
  seed: Int,
) {
  var night = dealt_night(headcount, seed), rng = random.stream(seed, 2)
  while not night.scene.is_over {
    night.play(choose(night.view(night.scene.mover()), character, edit rng))
  }
}

test "nobody breaks the oath for a day, or confesses to an empty file" (who: Character, seed: Int) {
  night = dealt_night(4, seed)
  expect choice(offered(night.view(night.scene.mover()), 1, 6), who, seed) == :stay_silent
}

test "a betrayed suspect takes a good offer" (who: Character, seed: Int) {
  var night = circle_night()
  keep_silent_until(edit night, 0)
  night.play(:surrender(clue(1, :means)))
  expect choice(offered(night.view(1), 6, 7), who, seed) is :surrender(_)
}

test "one clue from conviction, a cheap plea is taken" (who: Character, seed: Int) {
  var night = circle_night()
  for kind in [Kind.means, Kind.motive] {
    keep_silent_until(edit night, 0)
    night.play(:surrender(clue(1, kind)))
  }

  expect choice(offered(night.view(1), 1, 1), who, seed) == :confess
}
