import ./helpers { clue }

fn betrayal(informer: Seat, victim: Seat, kind: Kind, leniency: Leniency = 4) -> Deal {
  Deal { informer, clue: clue(victim, kind), leniency }
}

fn all_days(board: Board) -> List<Int> { board.seats().map(seat => board.days(seat)) }

test "it takes all three kinds of clue to convict" {
  var board = Board.new(3)
  board.surrender(betrayal(0, 2, :means))
  board.surrender(betrayal(1, 2, :motive))
  board.surrender(betrayal(0, 1, :opportunity))
  expect board.is_open(2) and board.days(2) == 7
  expect board.missing(2) == [Kind.opportunity]

  board.surrender(betrayal(0, 2, :opportunity))
  expect board.standings[2].verdict == :convicted and board.days(2) == 27
}

test "a confession costs its plea, and closes the case" {
  var board = Board.new(3)
  board.confess(1, 5)
  expect all_days(board) == [7, 12, 7]
  expect not board.wants(clue(1, each(Kind.all)))
}

test "a point that's on file can't be sold again, by either of its clues" {
  var board = Board.new(3)
  board.surrender(betrayal(0, 2, :means))
  expect not board.wants(clue(2, :means, each(clues.Version.all)))
  expect board.wants(clue(1, :means))
}

test "the oath is forfeited once, and never by somebody who was betrayed first" {
  var board = Board.new(3)
  board.surrender(betrayal(0, 1, :means, 5))
  expect all_days(board) == [6, 7, 7]
  board.surrender(betrayal(1, 0, :means, 2))
  board.surrender(betrayal(0, 1, :motive, 1))
  expect all_days(board) == [5, 5, 7]
  expect board.forfeit(2, 0) == 4
}

test "leniency is paid in full, even below zero" {
  var board = Board.new(3)
  board.surrender(betrayal(0, 1, :means, 6))
  board.surrender(betrayal(0, 2, :means, 6))
  expect board.days(0) == -1
}

test "breaking a pact costs the traitor, and frees the partner from it" {
  var board = Board.new(3)
  board.make_pact(0, 1)
  board.surrender(betrayal(0, 2, :means))
  expect board.are_partners(0, 1) and board.forfeit(1, 0) == 7

  board.surrender(betrayal(0, 1, :means))
  expect board.standings[0].forfeits == 7
  expect not board.has_pact(0) and not board.has_pact(1) and board.forfeit(1, 0) == 0
}

test "a payment moves its price at once, even below zero, and lifts no oath" {
  var board = Board.new(3)
  board.buy_silence(1, 0, 6)
  board.buy_silence(2, 0, 3)
  board.buy_silence(1, 2, 1)
  expect all_days(board) == [-2, 14, 9]
  expect board.standings.all(standing => standing.is_sworn)
}

test "a blackmailer who informs on a payer repays double, once, and only to them" {
  var board = Board.new(3)
  board.buy_silence(1, 0, 3)
  board.buy_silence(2, 0, 1)
  board.surrender(betrayal(0, 1, :means, 2))
  expect all_days(board) == [11, 4, 8]
  board.surrender(betrayal(0, 1, :motive, 2))
  expect all_days(board) == [9, 4, 8]
  expect board.has_bought_silence(2, 0) and not board.has_bought_silence(1, 0)
}

test "a payer who informs first loses both the days and the silence" {
  var board = Board.new(3)
  board.buy_silence(1, 0, 3)
  board.surrender(betrayal(1, 0, :means))
  board.surrender(betrayal(0, 1, :means))
  expect all_days(board) == [0, 10, 7]
}

test "if each has paid the other, only the first to inform repays" {
  var board = Board.new(3)
  board.buy_silence(1, 0, 3)
  board.buy_silence(0, 1, 2)
  board.surrender(betrayal(0, 1, :means))
  board.surrender(betrayal(1, 0, :means))
  expect board.standings.map(standing => standing.hush) == [5, -5, 0]
}

test "a confession, or a conviction on another's clues, refunds nothing" {
  var board = Board.new(3)
  board.buy_silence(1, 0, 3)
  seat: Seat = each(0, 1)
  if each(true, false) {
    board.confess(seat, 9)
  } else {
    for kind in Kind.all { board.surrender(betrayal(2, seat, kind)) }
  }

  expect board.standings.map(standing => standing.hush) == [-3, 3, 0]
  expect board.has_bought_silence(1, 0)
}
