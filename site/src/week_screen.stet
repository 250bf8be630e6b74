// The first screen, which helps someone choose their days.
import icons
import locale
import time { Date }
import ../../src/account
import ../../src/weeks
import ./booking_views { BookingDialog }
import ./dates { ArrowLink }
import ./day_card { DayCard }
import ./layout { Shell }
import ./team_table { TeamTable }
import ./team_views { color_class }
import ./turnout

view WeekScreen(week: Date? = none) at "/" in Shell {
  live shown = await Server.weeks.overview(week)
  live is_manager = await Server.account.is_staff()
  live heading: Text = "Week of {locale.date(@shown.monday, :month_and_day)}"
  var day_to_book: Date? = none

  <title>{@heading}</title>
  <header>
    <hgroup><h1>{@heading}</h1><p class="advice">{turnout.advice(@shown)}</p></hgroup>
    <nav class="row" aria-label="Weeks">
      if @shown.monday.plus_days(-7) is some(other) {
        <ArrowLink label="Previous week" icon={icons.chevron_left} href="/?week={other}"/>
      }
      <a class="button" href="/">"This week"</a>
      if @shown.monday.plus_days(7) is some(other) {
        <ArrowLink label="Next week" icon={icons.chevron_right} href="/?week={other}"/>
      }
    </nav>
  </header>
  if @shown.desk_count > 0 {
    <div class="week {color_class(@shown.team)}">
      for day in @shown.days {
        <DayCard week={@shown} day={day} on.book={@day_to_book = day.date}/>
      }
    </div>
  } else if @is_manager {
    <FirstSteps/>
  } else {
    <p class="empty">"The office manager hasn't placed any desks yet."</p>
  }
  if @shown.team is some(team) and not @shown.teammates.is_empty() {
    <TeamTable team={team} week={@shown} key={@shown.monday}/>
  }
  if @day_to_book is some(date) {
    <BookingDialog
      date={date}
      needs={@shown.my_last_needs}
      key={date}
      on.close={@day_to_book = none}
    />
  }
}

view FirstSteps() {
  <div class="card stack short-form">
    <h2>"Set up your office"</h2>
    <ol class="steps">
      <li><a href="/settings">"Choose its time zone and open days"</a></li>
      <li><a href="/floor">"Place the desks, and note their equipment"</a></li>
      <li><a href="/people">"Invite your colleagues"</a></li>
      <li><a href="/teams">"Put them in teams"</a></li>
    </ol>
  </div>
}
