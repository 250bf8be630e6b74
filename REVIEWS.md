# Reviews

## January 8, 2027, of b2cc4d4
Tried through the built server, and through the page in scenes:
- Calls by a stranger, an employee and a manager that aren't theirs to make. Invitations that are repeated, disabled or withdrawn.
- Dates from the year 0 to 9999, odd holiday names, and changes of time zone.
- Six people and a new holiday racing for one desk, and restarts after a kill.
- A double press, forms that go stale, a page left open overnight, random presses, a browser in another time zone, and a phone.
- The clusters of 36 to 75 people, booked by hand and by usual days, and the largest floor with up to 450 people.

No confirmed day, pin or equipment was lost, and nobody saw or changed what isn't theirs. There are two bugs.

### Bug 1: usual days leave people apart from their team, where booking by hand seats every team together
**Input.** An office that's open Monday to Friday has 16 tables of six plain desks. Each table is three wide and two deep, from columns 1, 5, 9 and 13 and rows 1, 4, 7 and 10. Invite p0 to p74 in that order, and put each pN in team N mod 15, which makes 15 teams of five. In the same order, each saves Monday to Friday as usual, with nothing ticked.

**Right answer.** Each team has a table, or at the least nobody sits alone. SPEC.md has people arranged "into clusters of teammates where it can", and here it can: when the same people book one date by hand, in the same order, all 15 teams get a table each. The ticket for usual days has them "seated with my team", in an office of just this size.

**What it did.** On all 40 dates, six people have no teammate beside them and nine teams are split between tables, while three tables stand empty. It was the same in five runs out of five, and unchanged five minutes later. Each number here is a team:

     0  0  0     2  5  5     5  4  4     7  6  6
     0  0  2     2  5  5     4  4  4     7  7  6

     8  8  8     2 11 11    12 12  6    14  7  7
     9  8  8     2 11 11    12 12  6    14 14 14

     9  9  1     3  3 11    12 13 13    14 10 10
     9  9  1     3  3  3    13 13 13    10 10 10

     .  1  1     .  .  .     .  .  .     .  .  .
     .  1  .     .  .  .     .  .  .     .  .  .

When one more person booked one of those dates by hand and canceled it, that date came right. README.md warns that the search can miss the best seating, but this is far from it, in an ordinary office with no pins or needs. With 12 teams of six, saving Monday to Thursday in a shuffled order, six teams were split, against none by hand.

### Bug 2: on the largest floor, saving usual days just after weekdays reopen fails, and holds everyone up
**Input.** There are 384 plain desks, and 384 people in four teams. Only Monday is open. All but one of them save Monday to Friday as usual. A manager opens Tuesday to Friday, and the last person at once saves Monday to Friday.

**Right answer.** The save is accepted, with 40 days booked. NOTES.md says that saving books each open date, and nothing rules this one out.

**What it did.** After 10 seconds it answered 422, "this needs more CPU time than a request's limit of 10000 ms: nothing was saved, so ask for less at once", and the person had no usual days. Someone else's booking by hand waited 9.8 seconds meanwhile. It did the same with two teams. With 32 teams the save was accepted, after 5 seconds. The time limit makes this depend on the machine. In like runs with all seven weekdays, the other people's dates were still booked within five minutes.

### For the owner to decide
Each of these was seen. They look deliberate, but could hurt someone.
1. **One booking blocks a holiday** (the open question in NOTES.md). Once Ann has saved Friday, no Friday in the next 8 weeks can be made a holiday until she cancels it. If she's away, the manager's only way is to disable her account, which took all 40 of her days and her usual days too.
2. **Making way for a holiday can cost you the day.** With one desk, Bo is ahead of Ann for Tuesdays, and cancels March 9 so that it can be a holiday. The manager adds the holiday and then removes it. Ann gets the date, and Bo's missed days say "You canceled this day."
3. **A change of time zone can reopen a holiday that has passed.** At 13:00 UTC, make today a holiday and choose Pacific/Kiritimati. Removing it is refused, as it has passed. Choose UTC, remove it, and choose Kiritimati again: that past day no longer shows it. Rule 6 says that a day that has passed never changes.
4. **A holiday's name can be invisible.** A name of only U+200E or U+3164 is accepted, though spaces are refused.

These were seen too, and NOTES.md already records them as rules:
- Disabling and then enabling an account frees its days, and the person isn't told.
- Someone can take your unpinned desk on the day by ticking its equipment, and then untick that and pin it.
- A manager can rename a pinned desk, and give its name to another.
- Anyone can take a colleague's name.
- A refusal to pin a desk can give away that its holder needs its equipment.
- If the clock is set back past midnight, someone can be booked at a desk that has gone, and that day refuses new bookings.

## January 8, 2027, of d4ca284
A second review of the same code, which looked where the first didn't. Tried through the built server, in Chromium and in scenes:
- Data saved by the releases before usual days and before holidays, going back to those releases, two servers on one folder, and a log that's cut short.
- A mail relay that's down, slow or refuses an address. Reset links after a new password or a disabled account, an expired invitation, a changed ADMIN_EMAIL, and two admins removing each other at once.
- The clusters of up to 140 people who book on the day itself, or who are all booked at once, as at midnight. For a later day, floors built from a known best seating, with needs, with pins or with every desk taken.
- Removing a desk, moving or disabling someone and deleting a team, with 380 people booked for eight weeks. The slowest took 2.2 seconds.
- The page on the largest floor, on a screen 320 wide, in nine tabs and over plain HTTP. Dragging and touch, presses while a save is on its way, a session that ends, a manager who is demoted, and midnight in Kathmandu.

No confirmed day, pin or equipment was lost, except from the log that I cut, and the server warned of that. Nobody saw or changed what isn't theirs. There's one more bug. I didn't retry bugs 1 and 2, as the code hasn't changed.

### Bug 3: people who book on the day itself are seated apart from their team, while whole tables stand empty
**Input.** There are four tables of six plain desks. Each is three wide and two deep, from columns 1, 5, 9 and 13, and the desks are added a table at a time. Teams A, B, C and D have four people each. All 16 book today, in the order A, B, C, D, A, B and so on, with nothing ticked or pinned.

**Right answer.** Each team has a table, as it does when they book a later date in the same order. SPEC.md has people arranged "into clusters of teammates where it can". NOTES.md says that today's seating is never shuffled, but nobody would have to move here: the first of each team to book could have had an empty table. The app can't know who else will book, so it can't always be right. I count this because it does so badly on a floor with room for every team.

**What it did.** B's first person was put at A's table while three were empty. In the end every team is split, four people have no teammate beside them, and one table is unused:

    A A B    C C D    A C .    . . .
    A B B    C D D    B D .    . . .

In bug 1's office, with all 75 booking today, 26 people sat with no teammate and all 15 teams were split. In four shuffled orders, 15 to 21 sat alone and 14 or 15 teams were split. For a later date, the same five orders left nobody alone and split no team.

The smallest case has one desk by itself at column 1, added first, and a table of six from column 3. Two teammates book today. The first gets the lone desk, and the second sits alone at the table.

### For the owner to decide
Each of these was seen, and none is in NOTES.md.
1. **Anyone can pin the only desk with wheelchair access, without needing it.** A colleague who ticks it is then refused with "Every desk with what you need is taken that day", though three other desks are free. That follows from rule 2, and a manager can't overrule it.
2. **People who haven't accepted their invitation count as teammates who are out.** With both of your working teammates in, and two more invited, the week says "2 of 4 teammates", and not that most of your team is in.
3. **The week can recommend a day that you can't book.** If a teammate booked Tuesday before Tuesdays were closed, it's marked both "Best day" and "Closed".
4. **A manager isn't told when an invitation can't be delivered.** If the relay refuses the address, inviting still succeeds, and the failure goes to the server's log.
5. **Teams share colors once there are more than ten.** Two such teams that sit side by side look like one cluster on the plan.
6. **Two desks can seem to share a name.** Beside desk "1", another can be named "1" followed by U+200B, though "1" and a space is refused.

One thing is unexplained. A scene that leaves My days open and calls `wait(24h * 45)` fails with "The page sent more than 1000 requests with no time passing". That wait moves the clock in jumps, and I don't count it as a bug: with `move_clock`, or a second at a time past the session's end at 30 days, the page just asks you to sign in again.
