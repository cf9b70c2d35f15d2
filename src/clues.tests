test "the deck has six different clues about each suspect" (headcount: Headcount) {
  all = deck(headcount)
  expect Set.of(all).size == all.size
  for seat in seats(headcount) { expect all.count(clue => clue.about == seat) == 6 }
}

test "everybody is dealt four clues about others, and no clue is dealt twice" (
  headcount: Headcount,
  seed: Int,
) {
  var rng = random.new(seed)
  hands = deal(headcount, edit rng)
  expect hands.size == headcount
  for seat, hand in hands {
    expect hand.size == 4
    expect hand.all(clue => clue.about != seat and clue.about < headcount)
  }

  expect Set.of(hands.flat_map(hand => copy hand)).size == 4 * headcount
}
