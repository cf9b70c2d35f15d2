// Reads what the player types.
import ./board { Price }
import ./cast { Character }
import ./clues { Seat }
import ./scene { Move, View }

pub type Command = move(Move) | show_table | help | blank | unknown

// The player has typed `quit`, or the input has ended.
pub data Quit {}

pub fn parse(line: [u8], view: View, rivals: [Character]) -> Command {
  text = line.utf8_lossy().lower_ascii()
  match text.words().list() {
    [] => :blank
    ["s" | "silent"] | ["stay", "silent"] => :move(:stay_silent)
    ["c" | "confess"] => :move(:confess)
    ["y" | "yes"] => :move(:reply(true))
    ["n" | "no"] => :move(:reply(false))
    ["p" | "pact", name] if seat_of(name, rivals) is some(seat) => :move(:propose(seat))
    ["w" | "warn", name] if seat_of(name, rivals) is some(seat) => :move(:warn(seat))
    ["b" | "blackmail", name, days] if view.scene.allows_blackmail =>
      blackmail(name, days, rivals) else :unknown
    ["t" | "table"] => :show_table
    ["h" | "help" | "?"] => :help
    ["q" | "quit"] => fail Quit {}
    [number] | ["surrender", number] => surrender(number, view) else :unknown
    else => :unknown
  }
}

fn surrender(number: Str, view: View) -> Command? {
  position = try number.to_int()
  if 1 <= position <= view.hand.size { :move(:surrender(view.hand[position - 1])) } else { none }
}

fn blackmail(name: Str, days: Str, rivals: [Character]) -> Command? {
  :move(:blackmail(try seat_of(name, rivals), try Price.of(try days.to_int())))
}

// The start of a name will do, since no two begin with the same letter.
fn seat_of(name: Str, rivals: [Character]) -> Seat? {
  Seat(1 + try rivals.find_where(rival => rival.name.starts_with(name)))
}
