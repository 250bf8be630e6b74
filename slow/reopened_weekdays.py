#!/usr/bin/env python3
"""Times a save of usual days on the largest floor, just after six weekdays reopen for everyone else.
A colleague books and cancels today throughout, until every date has had its follow-up.

It takes about ten minutes. Run it with: stet build && slow/reopened_weekdays.py tmp/main
"""
import datetime, time
from concurrent.futures import ThreadPoolExecutor
from harness import DESKS, book, save_usual_days, set_open_days, set_up_office, signed_in, with_server

EVERY_DAY = list(range(1, 8))


def longest_wait(person, today, seconds):
    longest, end = 0, time.monotonic() + seconds
    while (start := time.monotonic()) < end:
        assert book(person, today) == "confirmed"
        booked = time.monotonic()
        person.call("bookings/cancel", date=today, seen={"needs": ["monitor"]})
        longest = max(longest, booked - start, time.monotonic() - booked)
        time.sleep(0.1)
    return longest


def count_alone(admin, date):
    squares = {desk["id"]: desk["square"] for desk in admin.call("desks/list")}
    seats = admin.call("days/seating", date=date)["seats"]
    assert len(seats) == DESKS
    teams = {(squares[it["desk_id"]]["column"], squares[it["desk_id"]]["row"]): it["team"]["id"] for it in seats}
    around = [(across, down) for across in (-1, 0, 1) for down in (-1, 0, 1) if across or down]
    return sum(all(teams.get((x + dx, y + dy)) != team for dx, dy in around) for (x, y), team in teams.items())


def reopen_and_save(headcount, team_count):
    admin, today = signed_in("admin"), datetime.datetime.now(datetime.timezone.utc).date()
    *others, last = set_up_office(admin, headcount, team_count)
    set_open_days(admin, [1])
    for person in others:
        save_usual_days(person, EVERY_DAY, [])

    set_open_days(admin, EVERY_DAY)
    with ThreadPoolExecutor(1) as pool:
        colleague = pool.submit(longest_wait, others[0], str(today), 120)
        outcome, seconds = save_usual_days(last, EVERY_DAY, [])
    alone = max(count_alone(admin, str(today + datetime.timedelta(days=ahead))) for ahead in range(1, 57))
    print(f"{headcount} people in {team_count} teams: the save took {seconds:.1f} s,",
          f"a colleague waited up to {colleague.result():.1f} s, and up to {alone} sit alone.")
    booked = 56 if headcount <= DESKS else 0
    assert outcome == {"booked": booked, "missed": 56 - booked, "unmet": 0}, outcome
    assert seconds < 5 and colleague.result() < 5 and alone == 0


with_server(lambda: reopen_and_save(DESKS, team_count=2))
with_server(lambda: reopen_and_save(DESKS + 1, team_count=4))
