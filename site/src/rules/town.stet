// The districts and schools of Loutkov, a town that isn't on any map.

// `keenness` is the chance, in percent, that a class makes the trip to the theater in a season.
pub table District | title: Str    | keenness: Int {
  old_town         | "Staré Město" | 98
  castle           | "Podhradí"    | 92
  mills            | "Na Mlýnech"  | 84
  estate           | "Sídliště"    | 76
  ponds            | "Rybníky"     | 66
  woods            | "Zálesí"      | 52
}

// `intake` is how many first graders the school takes in an ordinary year.
pub table School | title: Str          | district: District | intake: Int {
  komenskeho     | "ZŠ Komenského"     | :old_town          | 50
  radnice        | "ZŠ U Radnice"      | :old_town          | 44
  zamecka        | "ZŠ Zámecká"        | :castle            | 48
  trnkova        | "ZŠ Trnkova"        | :castle            | 25
  nabrezni       | "ZŠ Nábřežní"       | :mills             | 49
  skupova        | "ZŠ Skupova"        | :mills             | 42
  kosmonautu     | "ZŠ Kosmonautů"     | :estate            | 76
  druzstevni     | "ZŠ Družstevní"     | :estate            | 72
  hrazi          | "ZŠ Na Hrázi"       | :ponds             | 46
  erbenova       | "ZŠ Erbenova"       | :ponds             | 23
  lesni          | "ZŠ Lesní"          | :woods             | 38
  nemcove        | "ZŠ Boženy Němcové" | :woods             | 19
}
