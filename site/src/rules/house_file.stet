// Reads a house from the text of a file, or from the text that the browser has saved.
import json
import ./family { Family, Register }
import ./possible { is_possible }
import ./problem { Problem }

pub type Refusal = not_a_house | unknown_field(Text) | impossible(Problem)

pub fn Refusal.explain(self) -> Text {
  match self {
    :not_a_house => "That file doesn't hold a house that this page can read."
    :unknown_field(name) => "That file has a field that this page doesn't know: “{name}”."
    :impossible(problem) => "That file holds an impossible family. {problem.explain()}"
  }
}

pub fn read_house(text: Str) -> Family {
  // Once the text has been parsed, it meets the same checks as the form.
  claim if parse(text) returns it {
    succeeds == is_possible(it.name, it.people, it.founding)
      and if succeeds { result.is_as_entered(it.name, it.people, it.founding) }
  }

  Register { name, people, founding } = parse(text)
  Family(name, people, founding) catch problem { fail Refusal.impossible(problem) }
}

// This reads the saved house, and refuses the same texts as `read_house`, with no reason. It can't
// call that, which decodes a Register in order to say what's wrong. Stet only checks that old saves
// still open if they're decoded as the type that was saved, which is Family.
pub fn try_read_house(text: Str) -> Family? {
  refuse_unknown_fields(text) catch _ { return none }
  json.try_decode<Family>(text)
}

fn parse(text: Str) -> Register {
  refuse_unknown_fields(text)
  json.decode<Register>(text) catch error { fail refusal_for(error) }
}

// The library's strict readers won't do, since they also refuse `"parents":null`.
fn refuse_unknown_fields(text: Str) {
  house = json.parse_with(text, json.Options { allow_duplicates: true }) catch _ {
    fail Refusal.not_a_house
  }

  check_fields(house.root(), ["name", "founding", "people"])
  check_fields(house.at("founding"), ["founder", "year"])
  for person in house.at("people").as_list() else json.no_items {
    check_fields(person, [
      "id", "name", "sex", "born", "died", "renounced", "parents", "seizes", "heir",
    ])
  }
}

// Whatever isn't an object is left for `json.decode` to judge.
fn check_fields(object: json.Node, known: [Str]) {
  for member in object.as_object() else json.no_members {
    if not known.has(member.name) { fail Refusal.unknown_field(member.name) }
  }
}

// A bad year or a missing name never reaches `Family.new`, but the form has a complaint for it.
fn refusal_for(error: json.Error) -> Refusal {
  if error.cause == :duplicate_name { return :not_a_house }
  match error.path.cut_last('.').1 else "" {
    "born" => :impossible(:not_a_year("birth"))
    "died" => :impossible(:not_a_year("death"))
    "renounced" => :impossible(:not_a_year("renunciation"))
    "year" => :impossible(:not_a_year("crowning"))
    "name" => :impossible(:no_name)
    field if field.starts_with("seizes[") => :impossible(:not_a_year("seizure"))
    else => :not_a_house
  }
}
