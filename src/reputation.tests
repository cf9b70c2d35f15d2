import ./helpers { circle_night, clue, keep_silent_until }
import ./scene { Move, PastNight }

test "a broken pact is remembered, and fades with each night" {
  var night = circle_night()
  fresh = night.scene
  keep_silent_until(edit night, 0)
  for move in [Move.propose(1), Move.reply(true), Move.surrender(clue(1, :means))] {
    night.play(move)
  }

  tonight = night.scene
  tomorrow = Scene { ..fresh, past: [PastNight { board: tonight.board, events: tonight.events }] }

  expect trust(tonight, 0) < trust(tomorrow, 0) < trust(fresh, 0)
  expect trust(tonight, 1) == trust(fresh, 1)
  expect grudge(tonight, 1, 0) > grudge(tomorrow, 1, 0) > 0.0
  expect grudge(tonight, 0, 1) == 0.0 and grudge(tonight, 2, 0) == 0.0
}

// Returns what the table makes of seat 0, after these moves from their first question on.
fn name_after(moves: [Move]) -> (F64, F64) {
  var night = circle_night()
  keep_silent_until(edit night, 0)
  for move in moves { night.play(move) }
  (trust(night.scene, 0), credibility(night.scene, 0))
}

test "informing on a payer is remembered like a broken pact" {
  betrayal = Move.surrender(clue(1, :means))
  expect name_after([:blackmail(1, 3), :reply(true), betrayal])
    == name_after([:propose(1), :reply(true), betrayal])
  expect name_after([:blackmail(1, 3), :reply(false), betrayal]) == name_after([])
}

test "an empty demand is remembered like an empty warning" {
  betrayal = Move.surrender(clue(0, :motive, :second))
  var night = circle_night()
  keep_silent_until(edit night, 0)
  night.play(:warn(1))
  keep_silent_until(edit night, 1)
  for move in [betrayal, :stay_silent] { night.play(move) }

  after_demand = name_after([:blackmail(1, 3), :reply(false), :stay_silent])
  expect after_demand == (trust(night.scene, 0), credibility(night.scene, 0))
  expect after_demand.1 < name_after([]).1
}
