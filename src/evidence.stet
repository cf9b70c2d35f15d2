// What each clue actually is.
import ./cast { Character }
import ./clues { Clue, Kind }

// The subject is the character whom the clue is about, or none for the player.
pub fn describe(clue: Clue, subject: Character?) -> Str {
  (first, second) = if subject is some(character) {
    against(character, clue.kind)
  } else {
    against_player(clue.kind)
  }

  match clue.version {
    :first => first
    :second => second
  }
}

table against_player(kind: Kind) -> (Str, Str) {
  :motive      => ("a diary, mostly about pastry", "a skipped supper")
  :means       => ("a fork in your sock", "a sticky library card")
  :opportunity => ("your slipper in the pantry", "a bed full of pillows")
}

table against(character: Character, kind: Kind) -> (Str, Str) {
  :agatha  | :motive      => ("a feud with the cook", "a second-place rosette")
  :agatha  | :means       => ("a pie-sized knitting bag", "a hatpin bent for locks")
  :agatha  | :opportunity => ("a nap that nobody saw", "lavender on the windowsill")
  :basil   | :motive      => ("thirty years of leftovers", "a refused pay rise")
  :basil   | :means       => ("the spare pantry key", "a warm silver cloche")
  :basil   | :opportunity => ("an unanswered bell", "a floury white glove")
  :clem    | :motive      => ("a growth spurt", "a promise to a horse")
  :clem    | :means       => ("a borrowed ladder", "a nosebag full of crumbs")
  :clem    | :opportunity => ("straw in the larder", "boot prints on the table")
  :dudley  | :motive      => ("a doctor's diet sheet", "a wager at the club")
  :dudley  | :means       => ("a jammy cavalry saber", "a map of the kitchen")
  :dudley  | :opportunity => ("a gap in the snoring", "a medal behind the oven")
  :elspeth | :motive      => ("an empty bake-sale stall", "a very long Lent")
  :elspeth | :means       => ("a hollow hymn book", "a greasy collection plate")
  :elspeth | :opportunity => ("a two-minute sermon", "a bicycle at the back door")
}
