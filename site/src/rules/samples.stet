// Three invented houses to start from.
import ./family { Family, Founding }
import ./person { Id, Person, Sex, Year }

pub table Sample | label: Str {
  varrow         | "Sample: a long quarrel"
  thorne         | "Sample: an empty throne"
  kestrel        | "Sample: a usurper and a restoration"
}

pub fn Sample.family(self) -> Family {
  match self {
    :varrow => Family("House of Varrow", varrows(), Founding { founder: 1, year: 402 })
    :thorne => Family("House of Thorne", thornes(), Founding { founder: 1, year: 88 })
    :kestrel => Family("House of Kestrel", kestrels(), Founding { founder: 1, year: 224 })
  } catch _ {
    panic("a sample is an impossible family")
  }
}

// The customs agree on Edmer, and part three ways at his death. The cousins Dorian and Ysolde then
// join two of the branches, so that every crown comes to their daughter in time.
fn varrows() -> List<Person> {
  [
    member(1, "Aldric", :male, 380, 431, []),
    member(2, "Isaude", :female, 384, 440, []),
    member(3, "Edmer", :male, 404, 452, [1, 2]),
    member(4, "Liora", :female, 407, 466, []),
    member(5, "Rosamund", :female, 407, 471, [1, 2]),
    member(6, "Tancred", :male, 402, 455, []),
    member(7, "Corvin", :male, 410, 478, [1, 2], renounced: 436),
    member(8, "Maren", :female, 426, 483, [3, 4]),
    member(9, "Osric", :male, 429, 468, [3, 4]),
    member(10, "Sabeth", :female, 428, 489, [5, 6]),
    member(11, "Joren", :male, 433, 474, [5, 6]),
    member(12, "Wystan", :male, 430, 495, [7]),
    member(13, "Elspeth", :female, 448, 512, [8], renounced: 497),
    member(14, "Dorian", :male, 451, 480, [8]),
    member(15, "Ysolde", :female, 454, 503, [9]),
    member(16, "Perrin", :male, 458, 521, [11]),
    member(17, "Nessa", :female, 462, 530, [12]),
    member(18, "Tamsin", :female, 472, 490, [13]),
    member(19, "Avelin", :female, 476, 541, [14, 15]),
    member(20, "Caspar", :male, 479, 526, [14, 15]),
    member(21, "Odile", :female, 494, none, [16]),
    member(22, "Bram", :male, 498, none, [17]),
  ]
}

// Garrick dies before his twins are born, and the line dies out with their children.
fn thornes() -> List<Person> {
  [
    member(1, "Morwen", :female, 61, 112, []),
    member(2, "Ivo", :male, 84, 150, [1], renounced: 105),
    member(3, "Garrick", :male, 90, 119, [1]),
    member(4, "Sunniva", :female, 96, 171, []),
    member(5, "Briar", :female, 120, 168, [3, 4]),
    member(6, "Rowan", :male, 120, 159, [3, 4]),
    member(7, "Wren", :other, 143, 181, [5]),
    member(8, "Linnet", :female, 147, 174, [6]),
  ]
}

// Hamon takes the crown from his young nephew Leofric, who wins it back. Under "Sons first" it was
// Hamon's all along, and Leofric is the usurper.
fn kestrels() -> List<Person> {
  [
    member(1, "Oswin", :male, 200, 251, []),
    member(2, "Maud", :female, 203, 260, []),
    member(3, "Aveline", :female, 226, 262, [1, 2]),
    member(4, "Hamon", :male, 229, 281, [1, 2], seizes: [266]),
    member(5, "Idony", :female, 233, 299, [1, 2]),
    member(6, "Leofric", :male, 248, 310, [3], seizes: [277]),
    member(7, "Sibyl", :female, 252, 318, [3]),
    member(8, "Ranulf", :male, 254, 292, [4]),
    member(9, "Petra", :female, 258, 322, [5]),
    member(10, "Emmot", :female, 279, none, [6]),
    member(11, "Tobias", :male, 283, none, [6]),
  ]
}

fn member(
  id: Id,
  name: Str,
  sex: Sex,
  born: Year,
  died: Year?,
  parents: [Id],
  renounced: Year? = none,
  seizes: [Year] = [],
) -> Person {
  Person { id, name, sex, born, died, renounced, parents, seizes }
}
