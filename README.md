# Desks Near Your Team

This is a web app for booking desks, in an office where people come in to sit with their colleagues. You see which days your team is in, book one, tick the equipment that you need, and pin a desk if you care which. You can also save your usual weekdays, and have them booked for you. The app seats everyone who hasn't pinned a desk near their team, and draws the result.

An office manager lays out the desks, puts people in teams and closes the office for holidays. People join only by a manager's invitation. NOTES.md has the rules, and AGENTS.md is a guide to the code.

## Try it
You need Stet, and Node 22.15 or later. Start the server from this folder, where it saves the office in data/.

    ADMIN_EMAIL=admin@example.com ADMIN_PASSWORD=try-these-desks stet run

1. Open http://127.0.0.1:8080, and sign in with that address and password.
2. Choose **Manage**, and click the first three squares of the top row to add three desks.
3. Under **People**, choose **Invite someone**, and invite Bo at bo@example.com.
4. Under **Teams**, add a team called Design, and put Admin and Bo in it.
5. Choose **Week**, go to the next week, press Monday's **Book**, and then **Book this day**.
6. No mail is sent, so Bo's invitation is printed in the terminal. Open its link, set the same password, choose **Sign in with it**, and sign in as bo@example.com.
7. Book the same Monday as in step 5, and then click the word **Monday**.

The plan shows Admin and you side by side, and says "Next to Admin".

## The limit on booking today
On the day itself nobody is moved to improve the clusters, and the app can't know who else will book. So a team's first person, unless they pin a desk, is put in the largest group of touching free desks that has one to suit them. The rest sit beside their team if a suitable desk is free there. No desks are held for a team. It can still be split if it outgrows that group, or if others take the desks beside it first, as is likely on an open floor or with more teams than tables.

## What's proved
These are proved of every change that the server saves.
- Nobody else can take away your confirmed day or end your usual days, unless a manager marks you as having left.
- Nobody else can move you from a desk that you've pinned, and that desk stays on its square until the day has passed.
- From today on, everyone who is booked has a desk with all that they ticked, and no desk is given to two people on one day.
- Nobody else can change your needs or your pin, or choose your usual days. Only you and your usual days can book in your name.
- Usual days book only later dates, on the weekdays and with the needs that you saved. They never replace a day that you booked by hand, or bring back one whose cancellation was recorded.
- Nobody is booked on a holiday, and adding or removing one changes no booking.
- No past booking or holiday changes, and a new time zone can't end or reopen a holiday or a day that has bookings.
- Only a manager changes the desks, the teams, the calendar and the holidays.

It's also proved that a booking, your usual days and a holiday are saved just as they were asked for, and that booking or canceling one day leaves your other days alone. The search that later improves a date's clusters only moves unpinned people to other suitable desks, and never on the day itself. The page never picks a "Best day" that the server calls past or closed.

The proofs don't say which requests are accepted, so a server that refused everything would pass them. They trust Stet's libraries to store the data and to say who is calling. Those that a pinned desk stays put, that a booked desk keeps its equipment and that no desk is shared start from an empty office. So they don't cover data that another release saved, or a day that reopens because the clock is set back.

## What's only tested
- People sit near their team, and someone who books today is seated as described above. The search is limited, so it can miss the best seating, and a date booked by usual days may come out a little better or worse than one booked by hand.
- Each request is accepted when it should be. Random weeks are compared with a plain model, and the planner with trying every seating of a small floor.
- Usual days book every date that they should, within five minutes and in the right order, and a save takes under five seconds on the largest floor.
- Nobody else is shown what you ticked or your usual days, only managers see email addresses, and only an admin gives out roles.
- The rules hold when requests race, replies are lost or the server crashes.
- The office's date is worked out correctly, and the page sends and shows what it should.
- Two desks never share a square or a name, which is also checked on every change.

The first command below proves and tests all of that. The other two try the largest floor through the built server, and take about five and ten minutes.

    stet prove --thorough && stet test --thorough --scripts
    stet build && slow/full_office.py tmp/main
    slow/reopened_weekdays.py tmp/main

## Putting it online
Run `stet release --verify --target x86_64-linux-gnu` and then `stet deploy docker`, which adds a Dockerfile and out/backup. Ship everything in out/, with these settings. `stet doc DEPLOY BACKUPS` has the rest.
- HOST=0.0.0.0 serves other machines, and PORT is 8080 by default. HOSTS lists the names that people call it by, separated by commas. The server refuses any other, apart from an address or a local name such as localhost.
- STET_BEHIND_PROXY=https says that a proxy in front of it handles TLS. With no proxy, set it to `none`, and passwords and cookies then travel unencrypted.
- DATA is the folder that it saves in, which has to be on a disk that lasts. After the first start, set DATA_THERE=1, so that it won't start empty if that disk is missing.
- ADMIN_EMAIL and ADMIN_PASSWORD add an admin. Use an address that's yours, since its mail can reset the password. An admin can demote or disable any other, and if none can sign in, a new address adds another.
- SMTP is the mail relay's HOST:PORT, and SMTP_LOGIN is user:password@HOST if it needs a login. MAIL_FROM is the sender's address, and SITE_URL is where a mail's links lead.

A manager then chooses the office's time zone under Manage. Stet's pages are experimental, and `stet doc KNOWN.pages` lists their known bugs.

## Upgrading
Back up first, with `out/backup --from FOLDER --to NEW_FOLDER`, and never with cp. An office from any earlier release opens as it was. But a release from before usual days, holidays or follow-up searches won't start on data that uses them, and any booking uses the last. After an upgrade from a release without follow-up searches, each later date gets one, which may move unpinned people.

## The page's parts
The page uses Stet's look, data_table, zoomable, dialog, tabs, menus, toasts, tooltips and MultiSelect. The floor editor uses only the dragging of extra/sortable, since its lists put things in order and a floor has gaps. It scrolls rather than zooms, because a drag there moves a desk. There are too few commands to need shortcuts, and nothing to resize with panes.
