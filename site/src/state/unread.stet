// Saved texts that couldn't be read as a house. They may be weeks of work, so each is kept until
// the writer discards it.
import storage
import widgets/dialog
import ../rules/house_file { try_read_house }
import ./house

pub var texts = List<Text>()

live other_tabs = storage.watch(house.storage_key, on.outside_change: look_again())

task follow_saves {
  restart on house.family, house.is_unreadable

  look_again()
}

fn look_again() {
  @texts = Set.of(places().filter_map(place => Storage.get(:unsent, place))).keys()
}

// Such a text stays under the house's key until the next save. The slot then moves it to the first
// of "house.unread", "house.unread.2" and so on that's free. Until unknown fields were refused, a
// house that had one was saved over, and its text was moved to "house.replaced".
fn places() -> List<Text> {
  Storage.keys(:unsent).filter(place => {
    place.starts_with("{house.storage_key}.unread")
      or (place == house.storage_key and house.is_unreadable and is_unreadable(place))
      or (place == "{house.storage_key}.replaced" and is_unreadable(place))
  })
}

// This looks for itself, since the tab may have missed another's save.
fn is_unreadable(place: Str) -> Bool {
  Storage.get(:unsent, place) is some(text) and try_read_house(text) is none
}

pub action discard(text: Text) {
  skip if running

  is_sure = await dialog.confirm(
    "Discard the house that couldn't be read?",
    detail: "This can't be undone. To keep a copy, download it first.",
    accept: "Discard",
    is_destructive: true,
  )

  if is_sure { erase(text) }
}

// This goes by the text, since another tab may have moved it while the question was up.
pub fn erase(text: Str) {
  shown = copy house.family
  for place in places().filter(it => Storage.get(:unsent, it) == text) {
    _ = Storage.set(:unsent, place, none)
    if place == house.storage_key { house.restore(shown) }
  }

  look_again()
}
