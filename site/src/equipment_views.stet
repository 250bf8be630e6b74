// How equipment is shown and ticked.
import editing { Draft }
import icons { Icon }
import ../../share/equipment { Equipment }

fn icon_of(kind: Equipment) -> icons.Drawing {
  match kind {
    :monitor => icons.monitor
    :second_monitor => icons.copy_icon
    :dock => icons.plug
    :standing => icons.arrow_up_down
    :ergonomic_chair => icons.armchair
    :wheelchair_access => icons.accessibility
  }
}

pub fn in_words(kinds: [Equipment]) -> Text {
  if kinds.is_empty() { "No equipment" } else { kinds.map(kind => Text(kind.label)).join(", ") }
}

pub view EquipmentIcons(kinds: [Equipment]) {
  <span class="equipment-icons" role="img" aria-label={in_words(kinds)}>
    for kind in kinds { <Icon name={icon_of(kind)}/> }
  </span>
}

// A box for each kind of equipment, in a form that edits a draft.
pub view EquipmentFields(legend: Str, edit kinds: Draft<List<Equipment>>) {
  <fieldset class="boxes">
    <legend>{legend}</legend>
    for kind in Equipment.all {
      <label>
        <input type="checkbox" value={kind.name} checked={edit @kinds}/>
        <EquipmentName kind={kind}/>
      </label>
    }
  </fieldset>
}

pub view EquipmentName(kind: Equipment) {
  <span class="with-icon"><Icon name={icon_of(kind)}/>{kind.label}</span>
}
