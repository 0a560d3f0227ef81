// Warns of each saved house that couldn't be read, and offers its text.
import browser
import ../state/house
import ../state/unread

pub view UnreadWarnings() {
  <div>
    for i, text in unread.texts key text {
      <div class="alert warning unread" role="alert">
        <p>
          if i == 0 and house.is_unreadable and not house.has_own_work() {
            "Your saved house couldn't be read, so this is a sample."
          } else {
            "A house that was saved earlier couldn't be read."
          }
        </p>
        // Its opening words tell one text from another.
        <code>{text.first_bytes(60)}</code>
        <div class="row">
          <button class="small" on.click={Files.download(File([text], "Unreadable house.json"))}>
            "Download"
          </button>
          <button class="small" on.click={unread.discard(text)}>"Discard…"</button>
        </div>
      </div>
    }
  </div>
}
