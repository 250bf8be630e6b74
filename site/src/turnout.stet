// Which days are worth coming in for.
import locale
import ../../src/weeks { DaySummary, Week }

pub fn has_most_of_team(week: Week, day: DaySummary) -> Bool {
  day.teammates_in.size * 2 > week.teammates.size
}

// Whether no open day that's left in the week has more teammates in. Several days can tie.
pub fn is_best_day(week: Week, day: DaySummary) -> Bool {
  // Nobody is sent to a day that has passed, or that the office is closed on.
  claim if result { day.status is :open | :too_early }

  // Nor does such a day keep any other from being best.
  claim if day.status is :open | :too_early and day.teammates_in.size > 0 {
    result
      == not (any other in week.days {
        other.status is :open | :too_early and other.teammates_in.size > day.teammates_in.size
      })
  }

  turnout = day.teammates_in.size
  may_recommend(day)
    and turnout > 0
    and week.days.all(other => not may_recommend(other) or other.teammates_in.size <= turnout)
}

fn may_recommend(day: DaySummary) -> Bool { day.status is not :past and day.status is not :closed }

pub fn advice(week: Week) -> Text {
  team = week.team else return "You aren't in a team yet. An office manager can put you in one."
  if week.teammates.is_empty() { return "You're the only one in {team.name} so far." }
  if days_left(week).is_empty() { return "This week is over." }

  popular = days_left(week).filter(day => has_most_of_team(week, day))
  best = week.days.filter(day => is_best_day(week, day))
  if not popular.is_empty() {
    "Most of your team is in on {weekdays(popular)}."
  } else if not best.is_empty() {
    "Your team's best turnout so far is on {weekdays(best)}."
  } else if days_left(week).any(day => not day.teammates_in.is_empty()) {
    "Your teammates are coming in only on closed days."
  } else {
    "None of your teammates has a day coming up this week."
  }
}

fn days_left(week: Week) -> List<DaySummary> { week.days.filter(day => day.status is not :past) }

fn weekdays(days: [DaySummary]) -> Text {
  locale.list(days.map(day => locale.date(day.date, :weekday)))
}
