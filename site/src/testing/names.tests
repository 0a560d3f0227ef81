// Names that are hard to fit on a card.
import ../rules/family { Family, Founding }
import ../rules/helpers { man, woman }
import ../rules/person { Person }

pub const long_names: List<Text> = [
  "Aurelius the Bold",
  "Aurelius the Younger",
  "Margaret Beaufort",
  "W".repeat(40),
  "ÆTHELWÜLF ÖDÖN MÖÐWÆN",
]

// Names of this length, in narrow and wide letters from many scripts, with spaces and without.
pub fn odd_names(length: Int) -> List<Text> {
  var names: List<Text> = ["Al de Wm ".repeat(5).first_bytes(length - 1) + "y"]
  for letter in "iOWÆ@—ǄЩ王ﷺ⸻👑".chars { names.push("{letter}".repeat(length)) }

  names
}

// The page opens this house in 49, when Ada reigns and her heirs have these names.
pub fn house_with_heirs(names: [Text]) -> Family {
  ada = Person { ..woman(0, 0, [], died: 50), name: "Ada" }
  heirs = List.filled_by(names.size, i => Person { ..man(i + 1, 22, [0]), name: names[i] })
  Family("Test", [ada][..] + heirs, Founding { founder: 0, year: 20 })
}
