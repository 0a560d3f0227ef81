// The buttons that act on the whole house.
import icons { Icon }
import ../state/changes
import ../state/house
import ./house_menu { HouseMenu }
import ./person_form

pub view Toolbar() {
  <div class="row end toolbar">
    <HouseMenu/>
    <button
      class="ghost icon"
      aria-label="Undo"
      data-tip="Undo"
      disabled={not house.can_undo}
      on.click={changes.undo()}
    >
      <Icon name={icons.undo_2}/>
    </button>
    <button
      class="ghost icon"
      aria-label="Redo"
      data-tip="Redo"
      disabled={not house.can_redo}
      on.click={changes.redo()}
    >
      <Icon name={icons.redo_2}/>
    </button>
    <button class="primary" on.click={person_form.add_person()}>
      <Icon name={icons.plus}/>"Add a person"
    </button>
  </div>
}
