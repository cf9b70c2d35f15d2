import ./helpers { circle_night, clue }

fn read(line: [u8]) -> Command { parse(line, circle_night().view(0), [:agatha, :clem]) }

expect read(each("s", " Silent ", "stay  silent")) == :move(:stay_silent)
expect read(each("c", "CONFESS")) == :move(:confess)
expect read(each("2", "surrender 2")) == :move(:surrender(clue(1, :means)))
expect read(each("pact Clem", "p c")) == :move(:propose(2))
expect read(each("pact", "pact basil", "pact clementine")) == :unknown
expect read(each("warn agatha", "w a")) == :move(:warn(1))
expect read(each("blackmail Clem 6", "b c 6")) == :move(:blackmail(2, 6))
expect read(each("b c 0", "b c 7", "b c", "b c two", "b basil 3", "b 3", "b c 3 3")) == :unknown
expect read(each("y", "yes")) == :move(:reply(true))
expect read(each("n", "no")) == :move(:reply(false))
expect Set.of(Character.all.map(character => character.name[0])).size == Character.all.size
expect read(each("q", "quit")) fails Quit {}
expect read(each("", " \t")) == :blank
expect read(each("0", "5", "-1", "-9223372036854775808", "1 2", "s s", "pie")) == :unknown

test "any line can be read" (line: [u8]) {
  _ = read(line) catch Quit(_) { Command.blank }
}
