// Where you choose your usual weekdays, and what you need on them.
import calls { Edit, Seen }
import editing { Draft }
import form_state
import locale
import widgets/dialog
import widgets/toasts
import ../../src/usual_days { Outcome, Routine, SavedRoutine }
import ./equipment_views { EquipmentFields }

pub view UsualDaysForm(saved: SavedRoutine) {
  var draft = Draft.of(saved.routine)

  // Returns false if they think better of it.
  fn save(change: Edit<Routine>) -> Bool {
    routine = form_state.typed(change)

    // This is taken before asking, so that a day which is booked meanwhile isn't canceled unasked.
    // allow(unchecked-edit): the form points out another save, and the dialog lists the dates.
    seen = Seen.of(saved)
    dropped = seen.value.dates.filter(date => not routine.weekdays.has(date.weekday()))
    if not dropped.is_empty() {
      is_sure = await dialog.confirm(
        "Cancel {dropped.size.with_noun("usual day", "usual days")}?",
        detail: "You'd give up {locale.list(dropped.map(date => locale.date(date, :month_and_day)))}.",
        accept: "Save and cancel days",
        decline: "Go back",
        is_destructive: true,
      )
      if not is_sure { return false }
    }

    outcome = await Server.usual_days.save(seen, routine)
    toasts.show(
      in_words(outcome),
      kind: if outcome.missed + outcome.unmet == 0 { :success } else { :warning },
    )
    true
  }

  <form class="card" edits={edit @draft} key={1} on.submit={if await save(form) { form.reset() }}>
    <hgroup>
      <h2>"Usual days"</h2>
      <p>"We'll book these for you from tomorrow on, near your team."</p>
    </hgroup>
    <fieldset class="boxes weekdays">
      <legend>"When do you come in?"</legend>
      for weekday in 1..=7 {
        <label>
          <input type="checkbox" value="{weekday}" checked={edit @draft.weekdays}/>
          {locale.weekday_name(weekday)}
        </label>
      }
    </fieldset>
    <EquipmentFields legend="What do you need?" kinds={edit @draft.needs}/>
    <button class="primary">"Save usual days"</button>
  </form>
}

fn in_words(outcome: Outcome) -> Text {
  counts: Text = "Saved: {outcome.booked.with_noun("day", "days")} booked, {outcome.missed} missed."
  if outcome.unmet == 0 { return counts }
  "{counts} Your new needs couldn't be met on {outcome.unmet.with_noun("day", "days")}."
}
