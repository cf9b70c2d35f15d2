import ./clues { Headcount }
import ./helpers { circle_night, clue, dealt_night, keep_silent_until, movers_view }
import ./helpers { play_night, random_move, random_night }

test "the first estimate is close to how often it's true" {
  headcount: Headcount = each(3, 4, 6)
  var estimated = 0.0, actual = 0.0
  for seed in 0..500 {
    night = dealt_night(headcount, seed)
    estimated += has_something_on(night.view(0), 1, 0)
    if night.view(1).hand.any(held => held.about == 0) { actual += 1.0 }
  }

  expect (estimated - actual).abs() / 500.0 < 0.05
}

test "a victim who doesn't hit back looks less dangerous" {
  var night = circle_night()
  keep_silent_until(edit night, 0)
  night.play(:surrender(clue(1, :means)))
  before = has_something_on(night.view(0), 1, 0)
  night.play(:stay_silent)
  expect has_something_on(night.view(0), 1, 0) < before
}

test "a warning raises the estimate, but by less if it comes from a known bluffer" {
  var night = dealt_night(5, 1)
  keep_silent_until(edit night, 0)
  unwarned = has_something_on(night.view(1), 0, 1)
  night.play(:warn(1))
  var doubtful = night.view(1)
  doubtful.scene.events.insert(0, :backed_down(0, :warning))
  expect unwarned < has_something_on(doubtful, 0, 1) < has_something_on(night.view(1), 0, 1)
}

test "a demand raises the estimate, and paying it lowers the danger" {
  var night = dealt_night(5, 1)
  keep_silent_until(edit night, 0)
  before = has_something_on(night.view(1), 0, 1)
  night.play(:blackmail(1, 2))
  expect has_something_on(night.view(1), 0, 1) > before

  unpaid = leaks(night.view(1), 1, [:means])[0]
  night.play(:reply(true))
  expect leaks(night.view(1), 1, [:means])[0] < unpaid
}

test "a suspect is sure of their own hand" {
  view = circle_night().view(0)
  expect has_piece(view, 0, 2, :motive) == 1.0 and has_piece(view, 0, 2, :means) == 0.0
}

test "a sentence is never expected to cost more than confessing would" {
  expect expected_sentence([]) == 20.0
  expect expected_sentence([0.25]) == 5.0
  expect expected_sentence([1.0]) == F64(detective.usual_plea(2))
  expect expected_sentence([1.0, 1.0, 0.0]) == 0.0
}

fn check_estimates_all_night(headcount: Headcount, seed: Int, allows_blackmail: Bool) {
  _ = play_night(headcount, seed, allows_blackmail, (night, edit rng) => {
    view = movers_view(night)
    holder = rng.choice(clues.seats(headcount)) else panic("no seats")
    target = rng.choice(clues.seats(headcount)) else panic("no seats")
    for kind in view.scene.board.missing(target) {
      chance = has_piece(view, holder, target, kind)
      is_true = night.view(holder).hand.any(held => held.about == target and held.kind == kind)
      expect 0.0 <= chance <= 1.0
      expect if is_true { chance > 0.0 } else { chance < 1.0 }
    }

    random_move(view, edit rng)
  })
}

test "all night, every estimate is a chance, and never rules out the truth" (
  headcount: Headcount,
  seed: Int,
) {
  check_estimates_all_night(headcount, seed, allows_blackmail: each(true, false))
}

test "a certainty isn't rounded above 1" {
  check_estimates_all_night(4, 15, allows_blackmail: false)
}

test "an imagined hand is one that its holder could have, for all that the viewer knows" (
  headcount: Headcount,
  seed: Int,
) {
  for step in random_night(headcount, seed) {
    night = step.before
    view = night.view(0)
    for other in view.scene.board.seats()[1..] {
      hand = imagined_view(view, other).hand
      expect hand.size == night.view(other).hand.size and Set.of(hand).size == hand.size
      expect not hand.any(held => held.about == other or view.hand.has(held))
      expect not view.scene.board.deals.any(deal => hand.has(deal.clue))
    }
  }
}
