// The household, and how each of them plays.

// nerve: how little a sentence frightens them. spite: the days they'd give up to get even.
pub table Character | title: Str | nerve: F64 | spite: F64 | sketch: Str {
  agatha            | "Agatha"   | 1.0        | 3.0        | "the great-aunt, who keeps her word and never forgets a slight"
  basil             | "Basil"    | 1.0        | 0.0        | "the butler, who does the arithmetic and takes nothing personally"
  clem              | "Clem"     | 0.7        | 1.0        | "the stable boy, who is already sweating"
  dudley            | "Dudley"   | 1.3        | 2.0        | "the colonel, who is mostly moustache and bluster"
  elspeth           | "Elspeth"  | 1.1        | 0.5        | "the vicar, who is everybody's friend for as long as it pays"
}
