// Reads what the player types.
import ./scene { Move, View }

pub type Command = move(Move) | show_table | help | blank | unknown

// The player has typed `quit`, or the input has ended.
pub data Quit {}

pub fn parse(line: [u8], view: View) -> Command {
  text = line.utf8_lossy().lower_ascii()
  match text.words().list() {
    [] => :blank
    ["s" | "silent"] | ["stay", "silent"] => :move(:stay_silent)
    ["c" | "confess"] => :move(:confess)
    ["t" | "table"] => :show_table
    ["h" | "help" | "?"] => :help
    ["q" | "quit"] => fail Quit {}
    [number] | ["surrender", number] => surrender(number, view) else :unknown
    else => :unknown
  }
}

fn surrender(number: Str, view: View) -> Command? {
  position = try number.to_int()
  if 1 <= position <= view.hand.size { :move(:surrender(view.hand[position - 1])) } else { none }
}
