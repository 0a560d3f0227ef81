// What was left typed in the form's two lists of people. It isn't saved, so the writer is warned
// of it, once.
pub type Unpicked { pub parent: Text, pub heir: Text, last_warning: Text? }

pub fn Unpicked.new() -> Unpicked { Unpicked { parent: "", heir: "", last_warning: none } }

// This is none if nothing was left, or if she has just been warned of the same and saves again.
pub fn Unpicked.warn(edit self) -> Text? {
  sentences = [(@parent, "parents"), (@heir, "heirs")]
    .filter(((typed, _)) => not typed.is_blank())
    .map(((typed, list)) => "“{typed}” wasn't picked from the list of {list}.")

  warning = "{sentences.join(" ")} Pick them, or save again to go without."
  if sentences.is_empty() or warning == @last_warning { return none }
  @last_warning = warning
  warning
}

test "she's warned once, and again if what's left changes" {
  var unpicked = Unpicked()
  unpicked.parent = " "
  expect unpicked.warn() is none
  for typed in ["Zed", "Yan", "Zed"] {
    unpicked.heir = typed
    expect unpicked.warn() is some(warning) and warning.starts_with("“{typed}” wasn't picked")
    expect unpicked.warn() is none
  }
}
