# Desks Near Your Team

Daily desk booking for an office where people come in to sit with their colleagues. You see which days your team is in, book one, tick the equipment you need, and pin a desk if you care which. The app seats everyone else in clusters of teammates, and draws the result. An office manager lays out the desks, invites people and puts them in teams. NOTES.md has the rules.

    ADMIN_EMAIL=you@example.com ADMIN_PASSWORD=… stet run --watch

Open http://127.0.0.1:8081, sign in as that admin, and follow the four steps shown. People join only by invitation, and with no mail settings each invitation's link is printed in the terminal. An admin can demote or disable any other. `stet run --watch` and the tests need Node 22.15 or later.

## What's proved, and what's only tested
**Proved for every mutation** (src/rules.stet), and checked again as each one runs:
- Nobody loses a confirmed day, unless they cancel it or a manager marks them as having left. That this mark goes with disabling their account is only tested.
- Nobody else's change moves you from a desk that you've pinned.
- Whenever you're given a desk, it has all the equipment that your booking asks for.
- Nobody else can book in your name, or change what you need or whether you've pinned.
- No booking on a past day changes. Working out the office's date is only tested.
- Only a manager changes the desks, the teams, who is in them and the calendar.

The planner is also proved never to put two people at one desk.

**Checked on every change, and tested, but not proved:**
- The store never saves one desk for two people on a day, or two desks with one square or name.
- A booked desk isn't removed or stripped of needed equipment without its people being reseated.
- A pinned desk stays on its square, and everyone's team exists.

**Only tested:**
- That a booking is accepted whenever everyone can fit. It's compared with trying every seating, on small floors.
- That what's saved is what you ticked and pinned.
- How good the clusters are. The search is limited, and can miss the best seating.
- That colleagues aren't sent what you ticked.
- Races, lost replies, crashes, and everything that the page shows.

To run it all:

    stet prove --thorough && stet test --thorough --scripts
    stet build && slow/full_office.py tmp/main    # 390 people book 384 desks

## Reading the code
- src/state.stet has the saved data. Its parts are rules.stet, ledger.stet, which writes bookings, and access.stet, which says who may see them. Run `stet accept` after changing a saved type.
- src/planner/ works out one day. matching.stet fits everyone in, and clusters.stet improves the score in score.stet. Both can only move people through plan.stet, which refuses a bad move.
- The other files in src/ export what the screens in site/src/ call, and share/ is for both.

The page uses Stet's look, data_table, zoomable, dialog, tabs, menus, toasts, tooltips and MultiSelect. The floor editor uses only the dragging of extra/sortable, since its lists put things in order and a floor has gaps. It scrolls rather than zooms, because a drag there moves a desk. There are too few commands to need shortcuts, and nothing to resize with panes.

## Putting it online
Stet's pages are experimental, and `stet doc KNOWN.pages` lists their known bugs.

For a hosting service, run `stet release --verify --target x86_64-linux-gnu` and then `stet deploy docker`, which adds a Dockerfile and out/backup. Ship everything in out/, and give it these settings. `stet doc DEPLOY BACKUPS` has the rest.
- HOST=0.0.0.0 serves other machines, and PORT is 8080 by default. HOSTS lists the names that people call it by, separated by commas, such as notes.example.com or a router's nas.lan or nas.fritz.box. The server refuses any other, apart from an address or a local name such as localhost.
- STET_BEHIND_PROXY=https says that a proxy in front of it handles TLS. With no proxy, as on a local network, set it to `none`. Passwords and cookies then travel unencrypted.
- DATA is the folder that it saves in, which has to be on a disk that lasts. After the first start, set DATA_THERE=1, so that it won't start empty if that disk is missing. Back it up with `out/backup --from FOLDER --to NEW_FOLDER`, and never with cp.
- The office's time zone isn't a setting of the server. A manager chooses it under Manage.
- ADMIN_EMAIL and ADMIN_PASSWORD add an admin. Use an address that's yours, since its mail can reset the password. If no admin can sign in, a new address adds another.
- SMTP is the mail relay's HOST:PORT, and SMTP_LOGIN is user:password@HOST if it needs a login. MAIL_FROM is the sender's address, and SITE_URL is where a mail's links lead.
