import ./helpers { circle_night, clue, keep_silent_to_the_end, keep_silent_until }
import ./helpers { advance, finish_game, finish_night, stonewall }
import ./reputation { credibility, grudge, trust }
import ./scene { View }

test "a game is three nights, whose days add up" (headcount: Headcount, seed: Int) {
  var game = Game.new(headcount, seed), expected = List.filled(headcount, 0)
  expect Set.of(game.rivals).size == headcount - 1
  for night in 1..=3 {
    if night > 1 { game.start_next_night() }
    expect game.night.scene.board.deals.is_empty() and game.night.view(player).hand.size == 4
    finish_night(edit game, stonewall)
    for seat in clues.seats(headcount) { expected[seat] += game.night.scene.board.days(seat) }
    expect game.totals() == expected
    expect game.is_over() == (night == 3)
  }
}

test "each night has a new deal" {
  var game = Game.new(4, 1)
  first_hand = game.night.view(player).hand
  finish_night(edit game, stonewall)
  game.start_next_night()
  expect game.night.view(player).hand != first_hand
}

test "a betrayal, a broken pact and a bluff are remembered on both later nights" {
  var game = Game.new(3, 1)
  game.night = circle_night()
  keep_silent_until(edit game.night, 1)
  game.night.play(:warn(0))
  keep_silent_until(edit game.night, 0)
  for move in [Move.propose(1), :reply(true), :surrender(clue(1, :means))] { game.night.play(move) }

  for _ in 0..2 {
    keep_silent_to_the_end(edit game.night)
    game.start_next_night()
    scene = game.night.view(1).scene
    expect grudge(scene, 1, 0) > grudge(scene, 1, 2)
    expect trust(scene, 0) < trust(scene, 2)
    expect credibility(scene, 1) < credibility(scene, 2)
  }
}

test "each night starts with no hush money, and the same suspect can be blackmailed again" {
  var game = Game.new(3, 10)
  for move in [Move.blackmail(1, 3), :reply(each(true, false))] { game.night.play(move) }
  keep_silent_to_the_end(edit game.night)
  game.start_next_night()
  board = game.night.scene.board
  expect board.standings.all(standing => standing.hush == 0) and not board.has_bought_silence(1, 0)
  keep_silent_until(edit game.night, player)
  expect game.play(:blackmail(1, 3)) succeeds
}

test "blackmail doesn't change who sits down, or what they're dealt" (
  headcount: Headcount,
  seed: Int,
) {
  var game = Game.new(headcount, seed), older = Game.new(headcount, seed, allows_blackmail: false)
  expect game.rivals == older.rivals
  for number in 0..3 {
    if number > 0 {
      game.start_next_night()
      older.start_next_night()
    }

    for seat in clues.seats(headcount) {
      expect game.night.view(seat).hand == older.night.view(seat).hand
    }

    finish_night(edit game, stonewall)
    finish_night(edit older, stonewall)
  }
}

test "no two uses of chance get the same numbers" (seed: Int) {
  var numbers = Set<u64>()
  for purpose in Stream.all {
    for number in 0..3 {
      for moment in 0..20 {
        var rng = stream(seed, purpose, number, moment)
        numbers.add(rng.next())
      }
    }
  }

  expect numbers.size == Stream.all.size * 3 * 20
}

test "each night, the hands and the offers come from their own streams" (seed: Int) {
  var game = Game.new(3, seed)
  for number in 0..3 {
    if number > 0 { game.start_next_night() }
    var dealing = stream(seed, :dealing, number)
    expected = Night.new(clues.deal(3, edit dealing), stream(seed, :detective, number))
    expect game.night.view(player).hand == expected.view(player).hand
    expect game.night.scene.question == expected.scene.question
    finish_night(edit game, stonewall)
  }
}

test "whatever their seat, Agatha keeps her pacts, and Elspeth doesn't" {
  rivals: List<Character> = each([:agatha, :elspeth], [:elspeth, :agatha])
  var traitors = Set<Character>()
  for seed in 0..30 {
    var game = Game.new(3, seed)
    game.rivals = rivals
    finish_night(edit game, stonewall)
    for event in game.night.scene.events {
      if event is :betrayed(betrayal) and betrayal.broke_pact {
        traitors.add(game.rivals[betrayal.deal.informer - 1])
      }
    }
  }

  expect traitors.keys() == [Character.elspeth]
}

test "a computer suspect's move doesn't depend on the other hands" (
  headcount: Headcount,
  seed: Int,
  other_seed: Int,
) {
  var game = Game.new(headcount, seed), rng = random.new(other_seed)
  while not game.night.scene.is_over {
    seat = game.night.scene.mover()
    if seat == player {
      stonewall(edit game)
      continue
    }

    // The twin has the same story so far, but every other hand has been dealt again.
    var twin = copy game
    twin.night = night.with_other_hands(game.night, seat, clues.deal(headcount, edit rng))
    game.play_computer()
    twin.play_computer()
    expect twin.night.scene == game.night.scene
  }
}

// Plays two first nights in which only this seat's hand is the same, for as long as the others
// happen to make the same moves in both. Returns how many of this seat's moves were compared.
fn compare_with_another_deal(headcount: Headcount, seed: Int, seat: Seat) -> Int {
  var game = Game.new(headcount, seed), twin = Game.new(headcount, seed), rng = random.new(seed)
  twin.night = night.with_other_hands(game.night, seat, clues.deal(headcount, edit rng))
  var compared = 0
  while not game.night.scene.is_over and twin.night.scene == game.night.scene {
    mover = game.night.scene.mover()
    advance(edit game, stonewall)
    advance(edit twin, stonewall)
    if mover == seat {
      expect twin.night.scene.events == game.night.scene.events
      compared += 1
    }
  }

  compared
}

test "given the same moves, what the others held earlier doesn't sway a computer suspect" {
  headcount: Headcount = each(3, 4)
  var compared = 0
  for seed in 0..150 {
    compared += compare_with_another_deal(headcount, seed, 1 + seed % 2)
  }

  expect compared >= 150
}

test "the fewest days wins, and a tie is shared" {
  expect clues.seats(4).map(seat => is_winner([9, -2, 30, 0], seat)) == [false, true, false, false]
  expect clues.seats(3).map(seat => is_winner([5, 6, 5], seat)) == [true, false, true]
}

type Habit = never_talk | always_talk | confess_at_once | pick_your_moment

fn by_habit(habit: Habit, view: View) -> Move {
  if view.scene.whisper.replier() is not none { return :reply(false) }
  moves = view.legal_moves()
  talk = moves.first_where(move => move is :surrender(_)) else :stay_silent
  match habit {
    :never_talk => :stay_silent
    :always_talk => talk
    :confess_at_once => if moves.has(:confess) { :confess } else { talk }
    :pick_your_moment => {
      offer = view.scene.question.offer
      is_cornered = view.scene.board.missing(player).size == 1 and view.scene.question.round < 3
      if is_cornered and offer.plea is some(1..=11) { return :confess }
      price = if view.scene.board.standings[player].is_sworn { 6 } else { 3 }
      if offer.leniency >= price { talk } else { :stay_silent }
    }
  }
}

fn mean_days(habit: Habit) -> Int {
  games = 40
  var days = 0
  for seed in 0..games {
    var game = Game.new(4, seed)
    finish_game(edit game, (edit now) => now.play(by_habit(habit, now.night.view(player))))
    days += game.totals()[player]
  }

  days / games
}

test "judgment does better than any one answer given every time" {
  set_time_limit(120s)
  with_judgment = mean_days(:pick_your_moment)
  for habit in [Habit.never_talk, Habit.always_talk, Habit.confess_at_once] {
    expect mean_days(habit) >= with_judgment + 5
  }
}
