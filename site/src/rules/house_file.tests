import ./generated { Seed }
import ./helpers { family_of, man, small_family, woman }
import ./samples { Sample }

test "every house that the page writes is read back as it was" (seed: Seed) {
  for family in Sample.all.map(it => it.family()) + [seed.family(), Family.empty()] {
    text = json.encode(family)
    expect read_house(text) == family and try_read_house(text) == family
  }
}

test "a family reads back as it was saved" (seed: Seed) {
  family = seed.family()
  expect json.try_decode<Family>(json.encode(family)) == family
}

test "a file keeps the text that writers already have" {
  family = family_of([woman(1, -5, [], died: 60, renounced: 40), man(2, 20, [1])])
  text = `{"name":"Test","founding":{"founder":1,"year":-5},"people":[`
    + `{"id":1,"name":"P1","sex":"female","born":-5,"died":60,"renounced":40,"parents":[]},`
    + `{"id":2,"name":"P2","sex":"male","born":20,"parents":[1]}]}`
  expect json.encode(family) == text and json.try_decode<Family>(text) == family
}

test "an impossible family isn't read" {
  text = json.encode(small_family())
  expect json.try_decode<Family>(text.replace(`"born":45`, `"born":15`)) is none
}

test "a field may be left out, or be null, wherever the family can do without it" {
  ada = `{"id":1,"name":"Ada","sex":"female","born":0`
  start = `{"name":"Ash","founding":{"founder":1,"year":20.0},"people":[` + ada
  plain = read_house(start + "}]}")
  expect plain.people.values().map(it => it.lifespan()) == ["born 0"]
  nulls = start + `,"died":null,"renounced":null,"parents":null}]}`
  expect read_house(nulls) == plain and try_read_house(nulls) == plain
  expect read_house(`{"name":"A new house","people":[]}`) == Family.empty()
}

test "a field is only known in its own place" {
  expect read_house(`{"name":"A","people":[],"born":1}`) fails :unknown_field("born")
  expect read_house(`{"name":"A","people":[{"year":1}]}`) fails :unknown_field("year")
  expect read_house(`{"founding":{"name":"A"}}`) fails :unknown_field("name")
  expect read_house(`{"name":"A","people":[],"":1,"":2}`) fails :unknown_field("")
}

test "what isn't shaped like a house is no house" {
  text = each("", "[]", "\{}", `{"name":"A","people":[3]}`, `{"people":[{"born":1,"born":2}]}`)
  expect read_house(text) fails :not_a_house
}

test "a house with one letter changed is read just if the library's strict reader takes it" (
  seed: Seed,
  place: u16,
  letter: u8,
) {
  whole = json.encode(seed.family())
  at = Int(place) % whole.size
  text = "{whole[..at]}{["a", "e", "s", "7", "-", ""][Int(letter) % 6]}{whole[at + 1..]}"
  strict = some(json.decode_strict<Family>(text)) catch _ { none }
  expect try_read_house(text) == strict and (some(read_house(text)) catch _ { none }) == strict
}

test "a file may list seizures, which are written back only for those who have any" {
  start = `{"name":"Ash","founding":{"founder":1,"year":20},"people":[`
    + `{"id":1,"name":"Ada","sex":"female","born":0,"parents":[]`
  text = start + `,"seizes":[68,40]}]}`
  expect read_house(text).person(1).seizes == [68, 40] and json.encode(read_house(text)) == text
  expect json.encode(read_house(text.replace("[68,40]", each("[]", "null")))) == start + "}]}"
  expect read_house(text.replace("seizes", "siezes")) fails :unknown_field("siezes")
  expect read_house(text.replace("40", each("1000000", "4.5", "null"))) fails :impossible(
    :not_a_year("seizure")
  )
  expect try_read_house(text.replace("40", each("68", "20"))) is none
}

test "a file may name an heir, which is written back only for those who have one" {
  text = `{"name":"Ash","founding":{"founder":1,"year":20},"people":[`
    + `{"id":1,"name":"Ada","sex":"female","born":0,"parents":[],"heir":4},`
    + `{"id":4,"name":"Ben","sex":"male","born":25,"parents":[1]}]}`
  expect read_house(text).person(1).heir == 4 and json.encode(read_house(text)) == text
  expect json.encode(read_house(text.replace(`"heir":4`, `"heir":null`)))
    == text.replace(`,"heir":4`, "")
  expect try_read_house(text.replace(`"heir":4`, each(`"heir":1`, `"heir":99`, `"hier":4`))) is none
  expect read_house(text.replace(`"heir":4`, each(`"heir":"Ben"`, `"heir":[4]`))) fails :not_a_house
}
