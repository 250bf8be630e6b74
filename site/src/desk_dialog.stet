// Where a manager renames, equips or removes one desk.
import calls
import editing { Draft }
import widgets/dialog
import ../../src/desks { PlacedDesk }
import ./equipment_views { EquipmentFields }
import ./layout { Field }

pub view DeskDialog(desk: PlacedDesk, on.move, on.close) {
  var draft = Draft.of(desk.details)
  live decision = calls.deciding_on(desk)

  fn remove() {
    is_sure = await dialog.confirm(
      "Remove desk {desk.details.name}?",
      detail: "Anyone who has been given it gets another suitable desk.",
      accept: "Remove it",
      is_destructive: true,
    )
    if is_sure { await Server.desks.remove(@decision.seen) }
  }

  <dialog.Dialog aria-label="Edit desk" on.close={on.close()}>
    <form
      edits={edit @draft}
      key={desk.id}
      on.submit={
        await Server.desks.update(desk.id, form)
        on.close()
      }
    >
      <h2>"Desk {desk.details.name}"</h2>
      <Field label="Name" value={edit @draft.name} required autocomplete="off"/>
      <EquipmentFields legend="Equipment" kinds={edit @draft.equipment}/>
      <footer>
        <button type="button" class="ghost danger" on.click={await remove()}>"Remove"</button>
        <button
          type="button"
          class="ghost"
          on.click={
            on.move()
            on.close()
          }
        >
          "Move"
        </button>
        <button type="button" class="end" on.click={on.close()}>"Cancel"</button>
        <button class="primary">"Save"</button>
      </footer>
    </form>
  </dialog.Dialog>
}
