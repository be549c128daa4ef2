// The repertoire, from the plays for the youngest children to those for the oldest.
import ./calendar { Grade }

// `appeal` is the chance, in percent, that a teacher would like to see the play.
pub table Play | title: Str                   | czech_title: Str               | youngest: Grade | oldest: Grade | appeal: Int {
  fox          | "Budulínek and the Fox"      | "O Budulínkovi"                | 1               | 2             | 80
  fireflies    | "The Fireflies"              | "Broučci"                      | 1               | 3             | 72
  gingerbread  | "The Gingerbread Cottage"    | "Perníková chaloupka"          | 1               | 3             | 82
  kasparek     | "Kašpárek and the Dragon"    | "Kašpárek a drak"              | 1               | 4             | 90
  goldenhair   | "Princess Goldenhair"        | "Zlatovláska"                  | 2               | 5             | 80
  devil        | "Kate and the Devil"         | "Čert a Káča"                  | 2               | 6             | 84
  otesanek     | "Greedy Otesánek"            | "Otesánek"                     | 3               | 5             | 66
  sharpsight   | "Long, Broad and Sharpsight" | "Dlouhý, Široký a Bystrozraký" | 3               | 6             | 74
  golem        | "The Golem"                  | "Golem"                        | 4               | 8             | 82
  goblin       | "The Water Goblin"           | "Vodník"                       | 5               | 8             | 68
  robots       | "R.U.R."                     | "Rossumovi univerzální roboti" | 6               | 9             | 72
  faust        | "Doctor Faust"               | "Johanes doktor Faust"         | 7               | 9             | 62
}

claim every play: Play { play.youngest <= play.oldest }

pub fn Play.suits(self, grade: Int) -> Bool { @youngest <= grade <= @oldest }
