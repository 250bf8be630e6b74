// How days are named, and stepped through.
import icons { Icon }
import locale
import time { Date }

// Gives "Tuesday, Mar 2".
pub fn day_name(date: Date) -> Text {
  "{locale.date(date, :weekday)}, {locale.date(date, :month_and_day)}"
}

pub view ArrowLink(label: Str, icon: icons.Drawing, ...a) {
  <a class="button icon" aria-label={label} data-tip={label} ...><Icon name={icon}/></a>
}
