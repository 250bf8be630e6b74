# Notes

## Open questions
There are none.

## Rules that always hold
These hold whatever makes the change, be it a booking, anyone's usual days, a manager or a search for better clusters. src/rules.stet has their checks, under the same numbers.

1. **Confirmed days.** Nobody loses a confirmed day, unless they cancel it, drop the usual weekday that booked it, or a manager disables their account.
2. **Pins.** Nobody is moved from a desk that they've pinned, and that desk stays where it is. That holds for a manager's own pin too.
3. **Equipment.** From today on, everyone who is booked has a desk with all the equipment that they ticked.
4. **One desk each.** No desk is given to two people on one day, and nobody has two desks. If two people try for the last suitable desk, only one is confirmed.
5. **Your own choices.** Nothing is booked in your name unless you asked for that date, or it falls on a usual weekday that you saved yourself. Only you can change what you need, what you've pinned or your usual days. Managers are no exception.
6. **Just what you asked for.** A booking is saved with just the needs and the pin that were asked for. Booking, changing or canceling one day leaves your other days alone, though saving your usual days may change several.
7. **Usual days.** They book with exactly the needs that you saved, and never touch today. They never bring back a date that you canceled, or change a day that you booked or changed by hand, beyond ordinary reseating.
8. **The line.** Usual days serve people in their usual order, however many dates are waiting.
9. **Today.** Nobody is moved on the day itself to improve the clusters.
10. **The past.** A day that has passed never changes. No change of time zone ends or reopens a holiday, or a day that has bookings.
11. **Holidays.** Nobody is booked on a holiday, by hand or by usual days. Adding or removing one changes no booking.
12. **The office.** Only a manager changes the desks, the teams, who is in them, the calendar and the holidays.
13. **Desks.** Two desks never share a square or a name.

## Other rules

### People and privacy
- A visitor sees only the sign-in form. A manager isn't told if an invitation can't be delivered, which only the server's log shows.
- An employee sees the floor, everyone's name and team, who sits where on each day, and whether they've pinned it. Only managers see email addresses.
- Only you see what you tick, your usual days, which bookings they made and what they missed. Others can see what your desk has, and may work out from a refusal that you need it: a manager by stripping your desk, or a colleague by trying to pin it.
- A booking's needs are kept for good, for past days and for leavers too.
- You can change the name that's shown for you to any other, including a colleague's or one that's invisible. Only the People screen tells two such people apart.
- A manager books like anyone else. An admin is a manager who also gives out roles.
- Disabling an account frees its bookings and pins from today on, and ends its usual days. Enabling it restores none of them, and the person isn't told.

### Teams and the week
- A person is in at most one team. Deleting a team leaves its people in none.
- There are ten team colors, and a new team gets the first of those that are used least.
- "Most of your team" is more than half of your teammates, not counting you. People who haven't yet accepted their invitation count as teammates who are out.
- Of the open days that are left in a week, those with the highest turnout are marked "Best day", even if that's half or less. A closed day never is, and isn't named as the best turnout. It still shows who is in, and can be named in "Most of your team is in on…". If the week has neither to name, but a teammate has a closed day coming up, it says "Your teammates are coming in only on closed days."

### Booking
- You can book an open day from today to 8 weeks ahead, by the office's time zone. A new office is open Monday to Friday, on UTC.
- Closing a weekday stops new bookings. Those already made can still be changed or canceled.
- "Previous day" and "Next day" skip a closed weekday, but stop on a holiday.
- When a time zone is refused, the manager is told whether it's for bookings or for a holiday.
- If the machine's clock is set back past midnight, yesterday reopens and can be changed. If a desk that it depended on has gone since, bookings for that day and changes to the floor are refused until midnight.
- What you last ticked by hand is ticked for your next booking. If you leave the week's dialog to pin a desk, its ticks go with you. The six kinds of equipment are fixed.
- A booking is refused for lack of a desk only if no way of moving the unpinned people would fit everyone.
- You can pin a desk that someone has been given for a later day, if they haven't pinned it and can sit elsewhere. Nobody can pin a desk that someone else has today.
- You can pin a desk whose equipment you don't need, even the only one with wheelchair access. Someone who needs it is then refused.

### Desks and seating
- The grid has up to 24 columns and 16 rows. Two desks are next to each other if their squares touch, at a side or a corner.
- While a desk is pinned for today or later, it can't be removed or moved. It can be renamed, and its old name given to another desk. Two names may differ only by an invisible character, and so look the same.
- A change to a desk is refused if it would leave anyone who is booked without a suitable one.
- An unpinned person is moved even today if that's the only way to give someone the equipment that they need, and even if that someone then unticks it and pins the desk. Their screen shows it, but no mail is sent.
- Among the desks that README.md allows someone who books today, they get the one that's closest to their team, with the least spare equipment and the fewest strangers around.
- A later day is rearranged after each booking, cancellation, change of desks, move between teams and deletion of a team. Nobody is moved unless it makes room or improves the clusters.
- Usual days, a manager's changes to desks and teams, and disabling an account seat people roughly at first. Each later date that they touched is then seated as well as one booked by hand, within five minutes of the last such change or reopened weekday. So your desk may change again in that time. A date that becomes today first is left as it is.
- A past day is drawn with the desks and teams as they are now.

### Usual days
- You choose your usual weekdays and one set of needs, with no pin. Saving books each such open date from tomorrow to the 8-week limit. Each is accepted or refused as a booking by hand would be, and a refusal doesn't stop the others.
- A save says how many of those dates it booked, and how many are missed, whether they were refused or you canceled them. A date that you already had counts as neither.
- Even on the largest floor, with everyone waiting for every date, a save takes under five seconds, and holds nobody else up for longer.
- A date that comes within reach, or whose weekday reopens, is booked within five minutes. After the server has been off, it catches up from tomorrow on. A closed weekday stays among your usual days.
- Whoever has had the weekday as usual for longest, without a break, goes first. Changing your needs or other weekdays keeps your place, and saving just after midnight doesn't jump the line. A booking by hand doesn't wait for the line.
- These bookings are marked "Usual" in My days, until you change their needs or pin by hand. Saving a day's form with nothing changed keeps the mark.
- A date counts as canceled even if you had no usual days then, or have since rebooked it by hand, been disabled, or seen it become a holiday and reopen. You can still book it by hand. Dates that were canceled before this app had usual days weren't recorded, so they don't count.
- My days lists each of your usual dates within reach that was refused or canceled, with the reason at the time, until it's booked or has passed. The week shows a refused one too.
- There's no waiting list. A refused date is tried again only once you've saved, which you can do with nothing changed, or after it has been a holiday. Reopening its weekday isn't enough.
- Dropping a weekday cancels its "Usual" bookings from tomorrow on, once you've been told how many and agreed. If those days have changed meanwhile, nothing is saved. They can come back if you add the weekday again.
- New needs apply to your "Usual" bookings from tomorrow on, on a closed weekday too. Where they can't be met, the day stays as it was, My days says so, and your next save tries again.
- On a narrow screen, My days starts with the usual days form and the missed days folded, above your confirmed days. Each takes one line, which gives your weekdays or how many were missed, and opens it.

### Holidays
- Under Settings, a manager adds a holiday: one date, from today to 730 days ahead, and a name of up to 40 characters that isn't blank. One made of invisible characters is accepted. It may fall on a closed weekday. Any other date or name is refused with the reason, as is a date that's already a holiday.
- A date that anyone has booked is refused too, even if usual days booked it, and the manager is told how many people would have to cancel.
- Settings lists the holidays from today on, in date order. A manager can remove one until it has passed.
- The week and the day's seating show a holiday to everyone as "Closed: " and its name, even on a closed weekday or after it has passed. A request to book it is refused with "The office is closed that day."
- A holiday isn't counted or listed as a missed usual day, even if you had canceled that date or been refused it. Once it's removed, usual days try its date within five minutes, unless its weekday is closed.
