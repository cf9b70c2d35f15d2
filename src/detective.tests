import ./board { Deal }
import ./helpers { clue }

fn questions_to_a_silent_table(headcount: Headcount, seed: Int) -> List<Question> {
  board = Board.new(headcount)
  var detective = Detective.new(headcount, random.new(seed))
  var asked: List<Question> = [detective.first_question(board)]
  while detective.move_on(board, asked[asked.size - 1]) is some(next) { asked.push(next) }
  asked
}

test "everybody is accused once a round, and never twice running" (
  headcount: Headcount,
  seed: Int,
) {
  asked = questions_to_a_silent_table(headcount, seed)
  expect asked.size == 3 * headcount
  for round in 1..=3 {
    accused = asked.filter(each => each.round == round).map(each => each.accused)
    expect accused.sorted() == clues.seats(headcount)
  }

  for at in 1..asked.size { expect asked[at].accused != asked[at - 1].accused }
}

test "anybody may be accused first, and the offers run from 1 to 6 days" {
  var first_accused = Set<Int>(), offers = Set<Int>()
  for seed in 0..50 {
    asked = questions_to_a_silent_table(4, seed)
    first_accused.add(asked[0].accused)
    for question in asked { offers.add(question.offer.leniency) }
  }

  expect first_accused.keys().sorted() == [0, 1, 2, 3]
  expect offers.keys().sorted() == [1, 2, 3, 4, 5, 6]
}

test "silence raises the offer, unless he's muddled" (headcount: Headcount, seed: Int) {
  asked = questions_to_a_silent_table(headcount, seed)
  for at in 1..asked.size {
    rise = asked[at].offer.leniency - asked[at - 1].offer.leniency
    expect if asked[at].mood is :muddled {
      rise != 0
    } else {
      asked[at].mood is :eager and rise > 0
    }
  }
}

test "a betrayal lowers the offer, unless he's muddled, and raises the victim's plea" (seed: Int) {
  var board = Board.new(3), detective = Detective.new(3, random.new(seed))
  first = detective.first_question(board)
  expect first.offer.plea is some(7..=11)

  victim: Seat = (first.accused + 1) % 3
  given = clue(victim, :means)
  board.surrender(Deal { informer: first.accused, clue: given, leniency: first.offer.leniency })
  next = detective.turn_on(board, first, victim)
  expect next.mood is :muddled or next.offer.leniency < first.offer.leniency
  expect next.offer.plea is some(8..=12)
}

test "there's no plea for a closed case" {
  var board = Board.new(3), detective = Detective.new(3, random.new(1))
  for seat in board.seats() { board.confess(seat, 4) }
  expect detective.first_question(board).offer.plea is none
}

test "he goes home early once every case is closed" {
  var board = Board.new(3), detective = Detective.new(3, random.new(1))
  first = detective.first_question(board)
  for seat in board.seats() {
    expect detective.move_on(board, first) is not none
    board.confess(seat, 4)
  }

  expect detective.move_on(board, first) is none
}
