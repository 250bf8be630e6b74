#!/usr/bin/env python3
"""Fills the largest floor through the built server, with more people than desks booking at once.
Then they all have every day as usual, for eight weeks, and every later date that can be is a holiday.

It takes over a minute. Run it with: stet build && slow/full_office.py tmp/main
"""
import datetime, json, time, urllib.error
from concurrent.futures import ThreadPoolExecutor
from harness import DESKS, book, save_usual_days, set_open_days, set_up_office, signed_in, wait_for, with_server

PEOPLE, TEAMS = DESKS + 6, 32


def add_holidays(admin, dates):
    start = time.monotonic()
    for date in dates:
        admin.call("holidays/add", date=str(date), name="W" * 40)
    print(f"Adding a holiday took {(time.monotonic() - start) / len(dates) * 1000:.0f} ms on average.")
    assert [holiday["date"] for holiday in admin.call("holidays/upcoming")] == [str(date) for date in dates]


def remove_first_holiday(admin):
    holiday = admin.call("holidays/upcoming")[0]
    seats = lambda: admin.call("days/seating", date=holiday["date"])["seats"]
    assert not seats()
    admin.call("holidays/remove", seen=holiday)
    start = time.monotonic()
    assert len(wait_for(seats, pause=0.1)) == DESKS
    print(f"A removed holiday was booked after {time.monotonic() - start:.0f} s.")
    try:
        admin.call("holidays/add", **holiday)
    except urllib.error.HTTPError as refusal:
        assert json.load(refusal)["message"].startswith(f"{DESKS} people have booked")
    assert len(seats()) == DESKS


def fill_with_usual_days(admin, people, today):
    next_monday = 7 - today.weekday()
    add_holidays(admin, [today + datetime.timedelta(days=ahead) for ahead in [next_monday, *range(57, 731)]])
    every_day = list(range(1, 8))
    set_open_days(admin, [1])
    slowest = max(save_usual_days(person, every_day, ["monitor"])[1] for person in people)
    print(f"Saving usual days, with one weekday open, took up to {slowest:.1f} s.")
    remove_first_holiday(admin)

    set_open_days(admin, every_day)
    start = time.monotonic()
    wait_for(lambda: len(people[0].call("bookings/upcoming")) == 56, pause=0.1)
    print(f"Six reopened weekdays were booked after {time.monotonic() - start:.0f} s.")
    for ahead in range(1, 57):
        seats = admin.call("days/seating", date=str(today + datetime.timedelta(days=ahead)))["seats"]
        assert len({seat["desk_id"] for seat in seats}) == len(seats) == DESKS
    for person in people[DESKS:]:
        assert not any(booking["is_usual"] for booking in person.call("bookings/upcoming"))

    # One of this person's 56 days was booked by hand.
    for change, weekdays, booked in [("New needs", every_day, 0), ("Dropping", [], 0), ("Adding", every_day, 55)]:
        outcome, seconds = save_usual_days(people[0], weekdays, [])
        print(f"{change}, on every day of a full office, took {seconds:.1f} s.")
        assert outcome == {"booked": booked, "missed": 0, "unmet": 0}, outcome


def main():
    admin = signed_in("admin")
    people = set_up_office(admin, PEOPLE, TEAMS)
    today = datetime.date.today()
    monday = str(today + datetime.timedelta(days=14 - today.weekday()))

    start = time.monotonic()
    with ThreadPoolExecutor(8) as pool:
        answers = list(pool.map(lambda person: book(person, monday), people))
    print(f"A booking took {(time.monotonic() - start) / PEOPLE * 1000:.0f} ms on average.")

    assert answers.count("confirmed") == DESKS, set(answers)
    assert answers.count("Every desk is taken that day.") == PEOPLE - DESKS, set(answers)
    seats = admin.call("days/seating", date=monday)["seats"]
    assert len({seat["desk_id"] for seat in seats}) == len(seats) == DESKS
    fill_with_usual_days(admin, people, today)


with_server(main)
