// One day of the week's overview.
import avatar { Avatar }
import locale
import ../../src/teams { Colleague }
import ../../src/weeks { DaySummary, Week }
import ./booking_views { DeskLink }
import ./dates { day_name }
import ./turnout

const max_faces = 5

pub view DayCard(week: Week, day: DaySummary, on.book) {
  live has_most = turnout.has_most_of_team(week, day)

  <article class="card day" class.popular={@has_most} class.past={day.status is :past}>
    <div>
      <h2><a href="/days/{day.date}">{locale.date(day.date, :weekday)}</a></h2>
      <small class="muted">
        {locale.date(day.date, :month_and_day)}
        if day.date == week.today { " · Today" }
      </small>
    </div>
    if turnout.is_best_day(week, day) { <span class="team-badge">"Best day"</span> }
    if not week.teammates.is_empty() {
      <Turnout coming={day.teammates_in} team_size={week.teammates.size}/>
    }
    if day.holiday_name is some(name) {
      <p class="day-action holiday">"Closed: {name}"</p>
    } else {
      <DayAction week={week} day={day} on.book={on.book()}/>
    }
  </article>
}

view DayAction(week: Week, day: DaySummary, on.book) {
  live free_desks = week.desk_count - day.people_in

  <div class="day-action">
    if day.my_refusal is some(reason) {
      <small class="warning">"Usual day missed. {reason}"</small>
    }
    match (day.mine, day.status) {
      (some(mine), _) => <DeskLink booking={mine}/>
      (none, :open) => <button
        aria-label="Book {day_name(day.date)}"
        disabled={@free_desks <= 0}
        on.click={on.book()}
      >
        "Book"
      </button>
      (none, :closed) => <p>"Closed"</p>
      (none, :too_early) => <p>"Too early to book"</p>
      (none, :past) => {}
    }
    <small class="muted">
      if day.status is :past {
        "{day.people_in.with_noun("person", "people")} booked"
      } else {
        "{@free_desks.with_noun("desk", "desks")} free"
      }
    </small>
  </div>
}

view Turnout(coming: [Colleague], team_size: Int) {
  <div class="turnout">
    <p><b>"{coming.size}"</b>" of {team_size.with_noun("teammate", "teammates")}"</p>
    <div class="bar"><div style.width="{coming.size * 100 / team_size}%"></div></div>
    <div class="faces">
      for person in coming[..min(coming.size, max_faces)] {
        <Avatar name={person.name} data-tip={person.name}/>
      }
      if coming.size > max_faces { <small>"+{coming.size - max_faces}"</small> }
    </div>
  </div>
}
