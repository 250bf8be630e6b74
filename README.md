# Desks Near Your Team

Daily desk booking for an office where people come in to sit with their colleagues. You see which days your team is in, book one, tick the equipment you need, and pin a desk if you care which. Or save your usual weekdays under My days, and they're booked for you as they come within reach. The app seats everyone else in clusters of teammates, and draws the result. An office manager lays out the desks, invites people, puts them in teams and closes the office for holidays. NOTES.md has the rules.

    ADMIN_EMAIL=you@example.com ADMIN_PASSWORD=… stet run --watch

Open http://127.0.0.1:8081, sign in as that admin, and follow the four steps shown. People join only by invitation, and with no mail settings each invitation's link is printed in the terminal. An admin can demote or disable any other. `stet run --watch` and the tests need Node 22.15 or later.

On the day itself nobody is moved to improve the clusters, and the app can't know who else will book. So a team's first person is put in the largest group of touching free desks that suits them, and the rest beside them. No desks are held for a team. It can still be split if it outgrows that group, or if others take the desks beside it first, as is likely on an open floor or with more teams than tables.

## What's proved, and what's only tested
**Proved of every change,** whether a person or their usual days made it (src/rules.stet):
- Nobody else can cost you a confirmed day, unless a manager marks you as having left.
- Nobody else can move you from a desk that you've pinned, and that desk stays on its square until the day has passed.
- Nobody else can book a day in your name, though their change may set off your usual days. Nor can they change what you need, whether you've pinned, or whether a day is marked "Usual".
- Only you choose your usual days. A manager can only end them, by marking you as having left.
- Usual days book only dates after today, on a weekday that you've saved, unpinned and with exactly the needs that you've saved. The same holds when they give a day new needs. They never replace a day that isn't marked "Usual".
- Once you cancel a date, usual days never book it for you again. Dropping a weekday doesn't count as canceling its dates.
- Booking, changing or canceling one day by hand touches no other day.
- A manager's change to the desks, teams, people or calendar can't cost them their own day or pin either.
- From today on, everyone who is booked has a desk with all that their booking asks for, even after a desk is removed or loses equipment.
- No desk is given to two people on one day.
- Nobody is booked on a holiday. A holiday can't be booked, by hand or by usual days, and a booked date can't be made a holiday.
- Adding or removing a holiday changes no booking, not even its desk.
- No booking or holiday changes while its date is in the past. A new time zone can't end or reopen a holiday or a day that has bookings, but it can any other day.
- Only a manager changes the desks, the teams, who is in them, the calendar and the holidays. Everyone's team exists.

**Proved of particular requests** (src/bookings.stet, src/usual_days.stet, src/people.stet and src/holidays.stet):
- When a booking or a change to one is confirmed, it's saved with exactly the needs and the pin that you asked for, at a desk that has them. It isn't marked "Usual", unless it already was and nothing has changed.
- Canceling removes that day. Booking, changing or canceling leaves every other booking's day, needs and pin as they were, including yours.
- Your usual days are saved with exactly the weekdays and needs that you asked for. Saving them can alter or cancel only your own "Usual" days after today, though unpinned people may be moved to other desks. It leaves the ticks for your next booking by hand alone.
- A manager frees someone's days only by disabling their account. That frees all of theirs from today on, and nobody else's, and ends their usual days.
- A holiday that's accepted is saved with the date and the name that were asked for, and one that's removed is gone. Neither touches another holiday.
- The thorough search that follows usual days or a manager's change only moves unpinned people to other suitable desks, and changes no booking for today or earlier (src/follow_ups.stet).
- Of the days in a week that the server calls neither past nor closed, the page's "Best day" test picks just those with the most teammates in, if any are in. It picks no other day (site/src/turnout.stet). The sentence of advice is only tested.
- No other request can call the code that books by hand, cancels, saves usual days or frees a leaver's days (src/main.stet).

**Where the proofs stop:**
- They don't say that anyone sits near their team.
- They don't say which requests are accepted, so a server that refused everything would pass them. So would one whose usual days never booked, dropped or updated anything.
- They're about what the server saves. Apart from choosing the best day, what the page sends and shows is only tested, and so are who may make someone a manager and which date it is in the office.
- Dates that were canceled before the app had usual days weren't recorded, so usual days can book them.
- Three are proved by starting from an empty office and following each change: that a pinned desk stays on its square, that a booked desk keeps its equipment, and that no desk is shared. So they don't cover data that another release saved, or a past day that reopens because the machine's clock is set back.
- They let a manager rename a pinned desk, or free someone's days by disabling and then enabling their account (NOTES.md).
- The rules in the first list can't see what you asked for. So new code could alter your own days unasked, when you make some other request, unless it gets claims like those behind the second list.
- They trust Stet's libraries to store the data, to say who is calling and what a form has changed, and to run changes one at a time.

**Checked on every change, and tested, but not proved:** two desks never share a square or a name.

**Only tested:**
- That a request is accepted whenever it should be. In a random week of bookings, usual days, closed weekdays, holidays, desk and team changes, disabled accounts and midnights, every answer is compared with a plain model (src/busy_week.tests). The planner is compared with trying every seating, on small floors.
- That usual days book every open date that they should, within five minutes and in the right order of people, and that a dropped weekday or new needs take effect. The same goes for the counts, the missed days and the question before days are canceled (src/usual_days.tests and src/my_days.tests).
- Which dates and names a holiday may have, that it isn't counted or listed as missed, and that usual days try its date once it's removed (src/holidays.tests).
- Working out the office's date, that no booking moves anyone needlessly on the day itself, and where someone who books that day is seated (src/same_day_seating.tests).
- How good the clusters are, and that each kind of change rearranges the day (src/regrouping.tests). The search is limited, and can miss the best seating, so a date booked by usual days may come out a little better or worse than one booked by hand. In the offices tried where every team could have a table, each has one within five minutes (src/usual_seating.tests). On drawn floors, even with no search at all, nobody is moved for nothing, or sits alone while there's a spare desk beside their team.
- That on the largest floor, a save of usual days takes under five seconds, and so does each change that their jobs make (src/largest_floor.tests counts steps, and slow/reopened_weekdays.py uses a clock).
- That no reply or refusal names what you ticked, your usual days or what they missed, to a colleague or a manager, and that only managers see email addresses. Whether a request is refused can still give a need away (NOTES.md).
- Races between bookings, between saves of usual days, and against a manager who removes, strips or moves the desk, disables the account, or adds or removes a holiday (src/races.tests). Those twelve races get about 1,600 runs in all, which is a sample of their orders. Another races the thorough search against a pin and a cancellation.
- Lost replies, crashes, and everything that the page sends and shows, including that it asks for what you ticked (src/ticks.tests).

To run it all:

    stet prove --thorough && stet test --thorough --scripts
    stet build && slow/full_office.py tmp/main    # 390 people book 384 desks, by hand and by usual days, around holidays
    slow/reopened_weekdays.py tmp/main            # times a save while everyone waits for every date

## Reading the code
- src/state.stet has the saved data. Its parts are rules.stet, ledger.stet and usual_ledger.stet, which write bookings, follow_ups.stet, which has a date searched thoroughly after a brief search, access.stet, which says who may see them, open_dates.stet, which says which dates can be booked, and terms.stet, which has the words that the claims use. Run `stet accept` after changing a saved type.
- src/planner/ works out one day. matching.stet fits everyone in, and clusters.stet improves the score in score.stet, with reunion.stet to move whole teams and arrivals.stet for the day itself. They can only move people through plan.stet, which refuses a bad move.
- The other files in src/ export what the screens in site/src/ call, and share/ is for both.

The page uses Stet's look, data_table, zoomable, dialog, tabs, menus, toasts, tooltips and MultiSelect. The floor editor uses only the dragging of extra/sortable, since its lists put things in order and a floor has gaps. It scrolls rather than zooms, because a drag there moves a desk. There are too few commands to need shortcuts, and nothing to resize with panes.

## Putting it online
Stet's pages are experimental, and `stet doc KNOWN.pages` lists their known bugs.

For a hosting service, run `stet release --verify --target x86_64-linux-gnu` and then `stet deploy docker`, which adds a Dockerfile and out/backup. Ship everything in out/, and give it these settings. `stet doc DEPLOY BACKUPS` has the rest.
- HOST=0.0.0.0 serves other machines, and PORT is 8080 by default. HOSTS lists the names that people call it by, separated by commas, such as notes.example.com or a router's nas.lan or nas.fritz.box. The server refuses any other, apart from an address or a local name such as localhost.
- STET_BEHIND_PROXY=https says that a proxy in front of it handles TLS. With no proxy, as on a local network, set it to `none`. Passwords and cookies then travel unencrypted.
- DATA is the folder that it saves in, which has to be on a disk that lasts. After the first start, set DATA_THERE=1, so that it won't start empty if that disk is missing. Back it up with `out/backup --from FOLDER --to NEW_FOLDER`, and never with cp.
- An office from before usual days or holidays opens as it was, with none. Back it up first, since an earlier release won't start on data that uses them, or on any that this release has booked in. After an upgrade from a release without follow-ups, each later date gets one thorough search, which may move unpinned people.
- The office's time zone isn't a setting of the server. A manager chooses it under Manage.
- ADMIN_EMAIL and ADMIN_PASSWORD add an admin. Use an address that's yours, since its mail can reset the password. If no admin can sign in, a new address adds another.
- SMTP is the mail relay's HOST:PORT, and SMTP_LOGIN is user:password@HOST if it needs a login. MAIL_FROM is the sender's address, and SITE_URL is where a mail's links lead.
