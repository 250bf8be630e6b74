// The drawing of the floor, which the manager's editor and each day's seating share.
import ../../share/grid { Area, Square }

pub view FloorGrid(area: Area, children: view(), ...div) {
  <div class="floor" style.--columns={area.columns()} style.--rows={area.rows()}>
    <div class="squares" role="group" ...>children()</div>
  </div>
}

// A button that fills one square of a FloorGrid.
pub view Tile(area: Area, square: Square, children: view(), ...button) {
  <button
    type="button"
    class="plain tile"
    style.grid-column={square.column - area.first.column + 1}
    style.grid-row={square.row - area.first.row + 1}
    ...
  >
    children()
  </button>
}
