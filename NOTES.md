# Notes

## Open questions
- **May someone be moved on the day itself?** They may already be sitting down. So today's seating is never shuffled just to improve the clusters, and nobody can pin a desk that someone else has today. An unpinned person is still moved if that's the only way to give someone the equipment they need. Their screen shows it, but no mail is sent. So a colleague can take their desk by ticking what only it has, and then untick that and pin it. The alternative is to move nobody today, and refuse the newcomer.
- **May a manager overrule a pin?** Not now. While a desk is pinned for today or later, it can't be removed, moved on the grid or stripped of what that person needs. The manager has to ask them to unpin it. But it can be renamed, and its old name given to another desk, which would mislead someone who goes by the name. The alternative is to refuse that too.
- **What happens to a leaver's days?** Disabling an account frees its bookings from today on, or they would block desks for weeks. That's the only way to lose a day without canceling it yourself. A manager who disables someone and enables them again therefore wipes their days and pins, and they aren't told. The alternatives are to mail them, or to let only admins disable.
- **May others find out what someone needs?** It's never shown to them. But a manager can take one kind of equipment at a time from that person's desk, and see whether that's refused or moves them. A colleague can learn nearly as much by trying to pin that desk. There's no hiding it all while rule 3 holds and people see the seating, though pins could be limited to free desks.
- **How long should needs be kept?** Now it's for good, for past days and for leavers too, though they can say something about a person's health. The alternative is to erase them, which would be an exception to rule 6.
- **May two people have the same name?** Now anyone can take any name, including a colleague's or one that's invisible, and only the People screen tells them apart. The alternative is to have managers set names.
- **What if the machine's clock is set back past midnight?** Yesterday reopens, and can be changed. If a desk that it depended on has gone since, bookings for that day and changes to the floor are refused until midnight. The alternative is never to let the date go back, but then a clock that jumped ahead would end booked days for good.
- **What is "most of a team"?** More than half of your teammates, not counting you. The days with the highest turnout are marked too, even if that's half or less.

## Rules that always hold
1. Nobody loses a confirmed day, unless they cancel it or a manager disables their account.
2. Nobody is moved from a desk that they've pinned, and that desk stays where it is. That holds for a manager's own pin too.
3. From today on, everyone who is booked has a desk with all the equipment they ticked.
4. No desk is given to two people on one day, and nobody has two desks. If two people try for the last suitable desk, only one is confirmed.
5. Only you can book a day in your name, or change what you need or what you've pinned. Managers are no exception.
6. A day that has passed never changes.
7. Only a manager changes the desks, the teams, who is in them and the office's calendar.
8. Two desks never share a square or a name.
9. A booking is saved with just the needs and the pin that were asked for. Booking, changing or canceling one day leaves your other days alone.

## Other rules
- A visitor sees only the sign-in form. People join by a manager's invitation.
- An employee sees the floor, everyone's name and team, who sits where on each day, and whether they've pinned it.
- What you tick is shown only to you, though others can see what your desk has, and may guess from a refusal that you need it. Only managers see email addresses.
- What you last ticked is ticked for your next booking. If you leave the week's dialog to pin a desk, its ticks go with you. The six kinds of equipment are fixed.
- You can change the name that's shown for you.
- A manager books like anyone else. An admin is a manager who also gives out roles.
- A person is in at most one team. Deleting a team leaves its people in none, with their bookings.
- You can book an open day from today to 8 weeks ahead, by the office's time zone. A new office is open Monday to Friday, on UTC.
- Closing a weekday stops new bookings, and keeps those already made.
- A change of time zone is refused while it would end or reopen a day that has bookings.
- A booking is refused for lack of a desk only if no way of moving the unpinned people would fit everyone.
- You can pin a desk that someone has been given for a later day, if they haven't pinned it and can sit elsewhere.
- A change to a desk is refused if it would leave anyone who is booked without a suitable one.
- A later day is rearranged after each booking, cancellation, change of desks, move between teams and deletion of a team. Nobody is moved unless it makes room or improves the clusters.
- A past day is drawn with the desks and teams as they are now.
- Two desks are next to each other if their squares touch, at a side or a corner.
- The grid has up to 24 columns and 16 rows.
