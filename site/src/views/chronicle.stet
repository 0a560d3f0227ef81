// Each crown's reigns written out, for the writer to read or to copy into her notes.
import icons { Icon }
import widgets/toasts
import ../rules/story
import ../rules/succession { Era, Succession }
import ../state/crowns
import ../state/years
import ./heraldry { CrownIcon }

pub view Chronicle() {
  <div class="chronicles">
    for history in crowns.histories {
      <section class="chronicle {history.metal.name}">
        <header>
          <h2><CrownIcon metal={history.metal}/>{history.succession.custom.label}</h2>
          <button
            class="ghost small"
            aria-label="Copy the chronicle of {history.succession.custom.label}"
            on.click={copy_text(story.chronicle(history.succession))}
          >
            <Icon name={icons.clipboard}/>"Copy"
          </button>
        </header>
        <ol>
          for era in history.succession.eras { <Entry succession={history.succession} era={era}/> }
        </ol>
      </section>
    }
  </div>
}

view Entry(succession: Succession, era: Era) {
  <li class.current={era.covers(years.year)}>
    <span class="span">{story.span(era)}</span>
    <div>
      <b>{story.ruler_name(succession.family, era.ruler)}</b>
      if crowns.parting?.year == era.from { <span class="badge danger">"The claims part"</span> }
      <p>{story.entry(succession, era)}</p>
    </div>
  </li>
}

action copy_text(text: Text) {
  skip if running

  is_copied = await Clipboard.write(text)
  toasts.show(
    if is_copied { "The chronicle was copied." } else { "This browser wouldn't copy it." }
  )
}
