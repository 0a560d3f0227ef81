// The menu that renames the house, downloads it, or opens another.
import browser
import icons { Icon }
import json
import uploads
import widgets/dialog
import widgets/menus { Menu, MenuItem }
import widgets/toasts
import ../rules/family { Family }
import ../rules/house_file { read_house }
import ../rules/renaming { Renaming }
import ../rules/samples { Sample }
import ../state/changes
import ../state/house

type Asking = nothing | name | file

var asking = Asking.nothing

pub view HouseMenu() {
  <Menu class="house-name" popup_label="House">
    view label() {
      <span>{house.family.name}</span><Icon name={icons.chevron_down}/>
    }
    <MenuItem on.click={open(Family.empty())}>"Start a new house"</MenuItem>
    <MenuItem on.click={@asking = :name}>"Rename…"</MenuItem>
    <MenuItem on.click={download()}>"Download as a file"</MenuItem>
    <MenuItem on.click={@asking = :file}>"Open a file…"</MenuItem>
    <hr/>
    for sample in Sample.all {
      <MenuItem on.click={open(sample.family())}>{sample.label}</MenuItem>
    }
  </Menu>
  match @asking {
    :nothing => {}
    :name => <RenameDialog/>
    :file => <FileDialog/>
  }
}

action open(other: Family) {
  skip if running

  // If another tab changes the house while this asks, it asks again.
  var asked_about: Family? = none
  while house.has_own_work() and house.family != asked_about {
    asked_about = house.family
    is_sure = await dialog.confirm(
      "Replace {house.family.name}?",
      detail: "This browser keeps one house at a time. To keep this one too, download it first.",
      accept: "Replace",
      is_destructive: true,
    )

    if not is_sure { return }
  }

  changes.open(other)
}

fn download() {
  Files.download(File([json.encode(house.family)], "{house.family.name}.json"))
}

view RenameDialog() {
  var entry = Renaming.of(house.family)
  var complaint: Text? = none

  fn save() {
    renamed = @entry.applied_to(house.family) catch problem {
      @complaint = problem.explain()
      return
    }

    if changes.save(renamed) { @asking = :nothing }
  }

  <dialog.Dialog aria-label="Rename the house" on.close={@asking = :nothing}>
    <form on.submit={save()}>
      <label>"Name of the house" <input autofocus value={edit @entry.name}/></label>
      if @complaint is some(complaint) { <p class="alert danger" role="alert">{complaint}</p> }
      <footer>
        <button type="button" on.click={@asking = :nothing}>"Cancel"</button>
        <button class="primary">"Save"</button>
      </footer>
    </form>
  </dialog.Dialog>
}

// The file isn't UTF-8, or the browser couldn't read it.
data UnreadableFile {}

action read_file(file: File) {
  skip if running

  @asking = :nothing

  // Nothing catches this, so the page only says "Something went wrong." It's a known limit.
  text = await Files.read_text(file) else fail UnreadableFile {}
  found = read_house(text) catch refusal { return toasts.show(refusal.explain(), kind: :error) }

  open(found)
}

view FileDialog() {
  <dialog.Dialog aria-label="Open a file" on.close={@asking = :nothing}>
    <form>
      <uploads.DropZone class="empty" on.files={for file in value { read_file(file) }}>
        <p>"Drop a house that you downloaded from this page."</p>
        <uploads.FileButton
          accept=".json"
          multiple={false}
          on.files={for file in value { read_file(file) }}
        >
          "Choose a file"
        </uploads.FileButton>
      </uploads.DropZone>
      <footer><button type="button" on.click={@asking = :nothing}>"Cancel"</button></footer>
    </form>
  </dialog.Dialog>
}
