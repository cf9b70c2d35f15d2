// The household, and how each of them plays.

// nerve divides their fear of a sentence. spite is the days that they'd give up to get even, and
// loyalty is the days that they'd give up to keep a pact.
pub table Character | title: Str | nerve: F64 | spite: F64 | loyalty: F64 {
  agatha            | "Agatha"   | 1.0        | 3.0        | 99.0
  basil             | "Basil"    | 1.0        | 0.0        | 0.5
  clem              | "Clem"     | 0.7        | 1.0        | 0.5
  dudley            | "Dudley"   | 1.3        | 2.0        | 2.0
  elspeth           | "Elspeth"  | 1.1        | 0.5        | -1.5
}

pub table sketch(character: Character) -> Str {
  :agatha  => "the great-aunt, who keeps her word and never forgets a slight"
  :basil   => "the butler, who does the arithmetic and takes nothing personally"
  :clem    => "the stable boy, who is already sweating"
  :dudley  => "the colonel, who is mostly moustache and bluster"
  :elspeth => "the vicar, who is everybody's friend for as long as it pays"
}
