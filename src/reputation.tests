import ./helpers { circle_night, clue, keep_silent_until }
import ./scene { Move, PastNight }

test "a broken pact is remembered, and fades with each night" {
  var night = circle_night()
  fresh = night.scene
  keep_silent_until(edit night, 0)
  for move in [Move.propose(1), Move.reply(true), Move.surrender(clue(1, :means))] {
    night.play(move)
  }

  tonight = night.scene
  tomorrow = Scene { ..fresh, past: [PastNight { board: tonight.board, events: tonight.events }] }

  expect trust(tonight, 0) < trust(tomorrow, 0) < trust(fresh, 0)
  expect trust(tonight, 1) == trust(fresh, 1)
  expect grudge(tonight, 1, 0) > grudge(tomorrow, 1, 0) > 0.0
  expect grudge(tonight, 0, 1) == 0.0 and grudge(tonight, 2, 0) == 0.0
}
