// The household, and how each of them plays.

// nerve divides their fear of a sentence. The rest are in days: what they'd give up to get even,
// to keep their word and for the pleasure of making a threat, and the least that they'd blackmail
// for.
pub table Character | title: Str | nerve: F64 | spite: F64 | loyalty: F64 | bluster: F64
    | greed: Int {
  agatha  | "Agatha"  | 1.0  | 3.0 | 99.0 | 0.0  | 2
  basil   | "Basil"   | 1.0  | 0.0 | 0.5  | 0.0  | 2
  clem    | "Clem"    | 0.85 | 1.0 | 0.5  | -0.5 | 1
  dudley  | "Dudley"  | 1.2  | 2.0 | 2.0  | 1.2  | 3
  elspeth | "Elspeth" | 1.1  | 0.5 | -1.5 | 0.4  | 2
}

pub table sketch(character: Character) -> Str {
  :agatha  => "the great-aunt, who keeps her word and never forgets a slight"
  :basil   => "the butler, who does the arithmetic and takes nothing personally"
  :clem    => "the stable boy, who is already sweating"
  :dudley  => "the colonel, who is mostly moustache and bluster"
  :elspeth => "the vicar, who is everybody's friend for as long as it pays"
}
