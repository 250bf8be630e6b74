// Where a manager places desks on the grid, and notes their equipment.
import icons { Icon }
import page
import extra/sortable/dragging
import ../../share/equipment { Equipment }
import ../../share/grid { Area, Square }
import ../../src/desks { PlacedDesk }
import ./desk_dialog { DeskDialog }
import ./equipment_views { EquipmentIcons, EquipmentName }
import ./floor_grid { FloorGrid, Tile }
import ./layout { ManagerShell }

view FloorScreen() at "/floor" in ManagerShell {
  live all_desks = await Server.desks.list()
  var new_equipment: List<Equipment> = [:monitor]
  var open_id: Text? = none
  var moving_id: Text? = none
  live moving = @all_desks.first_where(desk => desk.id == @moving_id)

  fn use_square(square: Square) {
    if @moving is some(desk) {
      Server.desks.move(desk.id, square)
      @moving_id = none
    } else {
      Server.desks.add(square, @new_equipment)
    }
  }

  <title>"Floor plan"</title>
  <hgroup>
    <h1>"Floor plan"</h1>
    <p>"Click an empty square to add a desk. Click a desk to edit it, or drag it to move it."</p>
  </hgroup>
  <div class="with-sidebar">
    <FloorEditor
      all_desks={@all_desks}
      moving={@moving}
      on.square={use_square(value)}
      on.open={@open_id = value}
    />
    <aside class="stack">
      if @moving is some(desk) {
        <div class="card stack" role="status">
          <p>"Choose an empty square for desk {desk.details.name}."</p>
          <button on.click={@moving_id = none}>"Leave it where it is"</button>
        </div>
      } else {
        <NewDeskOptions kinds={edit @new_equipment}/>
      }
      <Inventory all_desks={@all_desks}/>
    </aside>
  </div>
  if @all_desks.first_where(desk => desk.id == @open_id) is some(desk) {
    <DeskDialog
      desk={desk}
      key={desk.id}
      on.move={@moving_id = desk.id}
      on.close={@open_id = none}
    />
  }
}

view FloorEditor(
  all_desks: List<PlacedDesk>,
  moving: PlacedDesk?,
  on.square: Square,
  on.open: Text,
) {
  // A desk that has been dropped shows on its new square while that's being saved.
  live shown = all_desks.map(desk => PlacedDesk {
    ..desk,
    square: Server.desks.move.pending_for(desk.id)?.square else desk.square,
  })

  live taken = @shown.map(desk => desk.square)
  live area = grid.with_room_to_grow(@taken)
  var held_id: Text? = none
  var target: Square? = none
  live drag = dragging.drag<Text>(
    on.lift: @held_id = value,
    on.follow: aim(),
    on.drop: put_down(),
    on.cancel: let_go(),
  )

  fn aim() { @target = square_under(@drag.pointer, @area) }

  fn put_down() {
    if @held_id is some(id) and @target is some(square) { Server.desks.move(id, square) }
    let_go()
  }

  fn let_go() {
    @held_id = none
    @target = none
  }

  <div id="editor-frame" class="floor-frame scrolling">
    <FloorGrid
      area={@area}
      id="editor"
      aria-label="Floor plan"
      on.touchmove={if @drag.is_lifted { event.prevent_default() }}
    >
      for desk in @shown {
        <Tile
          area={@area}
          square={desk.square}
          class="desk"
          class.lifted={desk.id == @held_id or desk.id == moving?.id}
          aria-label="Desk {desk.details.name}"
          on.pointerdown={@drag.begin(desk.id, event.handle)}
          on.click={on.open(desk.id)}
        >
          <b>{desk.details.name}</b>
          <EquipmentIcons kinds={desk.details.equipment}/>
        </Tile>
      }
      verb = if moving is none { "Add a desk at" } else { "Move it to" }
      for square in @area.squares() if not @taken.has(square) key (square.row, square.column) {
        <Tile
          area={@area}
          square={square}
          class="vacant"
          class.target={square == @target}
          aria-label="{verb} row {square.row}, column {square.column}"
          on.click={on.square(square)}
        >
          <Icon name={if moving is none and @held_id is none { icons.plus } else { icons.move }}/>
        </Tile>
      }
    </FloorGrid>
  </div>
}

fn square_under(pointer: dragging.Point, area: Area) -> Square? {
  // A wide floor carries on, unseen, past the sides of its frame.
  frame = try page.rect("#editor-frame")
  if not (frame.x <= pointer.x <= frame.x + frame.width) { return none }

  box = try page.rect("#editor")
  column = try ((pointer.x - box.x) / box.width * F64(area.columns())).ceil().to_int()
  row = try ((pointer.y - box.y) / box.height * F64(area.rows())).ceil().to_int()
  if column > area.columns() or row > area.rows() { return none }
  grid.square_at(column, row)
}

view NewDeskOptions(edit kinds: List<Equipment>) {
  <div class="card">
    <fieldset class="boxes">
      <legend>"New desks come with"</legend>
      for kind in Equipment.all {
        <label>
          <input
            type="checkbox"
            checked={@kinds.has(kind)}
            on.change={if checked { @kinds.push(kind) } else { @kinds.retain(it => it != kind) }}
          />
          <EquipmentName kind={kind}/>
        </label>
      }
    </fieldset>
  </div>
}

view Inventory(all_desks: [PlacedDesk]) {
  <div class="card stack">
    <h2>{all_desks.size.with_noun("desk", "desks")}</h2>
    <ul class="tally">
      for kind in Equipment.all {
        <li>
          <EquipmentName kind={kind}/>
          <b>"{all_desks.count(desk => desk.details.equipment.has(kind))}"</b>
        </li>
      }
    </ul>
  </div>
}
