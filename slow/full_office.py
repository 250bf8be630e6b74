#!/usr/bin/env python3
"""Fills the largest floor through the built server, with more people than desks booking at once.
Then they all have every day as usual, for eight weeks, and every later date that can be is a holiday.

It takes over a minute. Run it with: stet build && slow/full_office.py tmp/main
"""
import datetime, json, os, re, subprocess, sys, tempfile, time, urllib.error, urllib.request
from concurrent.futures import ThreadPoolExecutor

COLUMNS, ROWS, TEAMS = 24, 16, 32
DESKS = COLUMNS * ROWS
PEOPLE = DESKS + 6
PORT = os.environ.get("PORT", "8099")
URL, PASSWORD = f"http://127.0.0.1:{PORT}", "a-long-test-password"


class Client:
    def __init__(self):
        self.cookie = ""

    def call(self, export, **arguments):
        headers = {"content-type": "application/json", "origin": URL, "cookie": self.cookie}
        request = urllib.request.Request(f"{URL}/_calls/{export}", json.dumps(arguments).encode(), headers)
        with urllib.request.urlopen(request, timeout=60) as reply:
            if cookies := reply.headers.get_all("set-cookie"):
                self.cookie = "; ".join(cookie.split(";")[0] for cookie in cookies)
            return json.loads(reply.read() or "null")


def wait_for(answer, pause=0.01):
    for _ in range(3000):
        if found := answer():
            return found
        time.sleep(pause)
    raise TimeoutError(answer)


def is_serving():
    try:
        return urllib.request.urlopen(f"{URL}/healthz", timeout=5).status == 200
    except OSError:
        return False


def mailed_codes():
    with open("server.log") as log:
        return re.findall(r"/reset#([\w.-]+)[^\w.-]", log.read())  # The last may be half written.


def signed_in(name):
    client = Client()
    client.call("account/sign_in", email=f"{name}@example.com", password=PASSWORD)
    return client


def set_up_office(admin, headcount=PEOPLE, team_count=TEAMS):
    for number in range(DESKS):
        square = {"column": number % COLUMNS + 1, "row": number // COLUMNS + 1}
        admin.call("desks/add", square=square, kinds=["monitor"])
    people = []
    for number in range(headcount):
        admin.call("people/invite", name=f"p{number}", email=f"p{number}@example.com", role="member")
        [code] = wait_for(lambda: mailed_codes()[number:])
        Client().call("reset/set_password", code=code, password=PASSWORD)
        people.append(signed_in(f"p{number}"))
    teams = [admin.call("teams/add", name=f"Team {number}") for number in range(team_count)]
    for number, person in enumerate(admin.call("teams/directory")["people"]):
        admin.call("teams/add_member", id=teams[number % team_count], person_id=person["id"])
    return people


def book(person, date):
    try:
        person.call("bookings/book", date=date, choice={"needs": ["monitor"]})
        return "confirmed"
    except urllib.error.HTTPError as refusal:
        return json.load(refusal)["message"]


def save_usual_days(person, weekdays, needs):
    """Returns the outcome, and how many seconds it took."""
    seen, start = person.call("usual_days/mine"), time.monotonic()
    outcome = person.call("usual_days/save", seen=seen, routine={"weekdays": weekdays, "needs": needs})
    return outcome, time.monotonic() - start


def set_open_days(admin, open_days):
    saved = admin.call("office/settings")
    admin.call("office/update", change={"was": saved, "now": {**saved, "open_days": open_days}})


def add_holidays(admin, dates):
    start = time.monotonic()
    for date in dates:
        admin.call("holidays/add", date=str(date), name="W" * 40)
    print(f"Adding a holiday took {(time.monotonic() - start) / len(dates) * 1000:.0f} ms on average.")
    assert [holiday["date"] for holiday in admin.call("holidays/upcoming")] == [str(date) for date in dates]


def remove_first_holiday(admin):
    holiday = admin.call("holidays/upcoming")[0]
    seats = lambda: admin.call("days/seating", date=holiday["date"])["seats"]
    assert not seats()
    admin.call("holidays/remove", seen=holiday)
    start = time.monotonic()
    assert len(wait_for(seats, pause=0.1)) == DESKS
    print(f"A removed holiday was booked after {time.monotonic() - start:.0f} s.")
    try:
        admin.call("holidays/add", **holiday)
    except urllib.error.HTTPError as refusal:
        assert json.load(refusal)["message"].startswith(f"{DESKS} people have booked")
    assert len(seats()) == DESKS


def fill_with_usual_days(admin, people, today):
    next_monday = 7 - today.weekday()
    add_holidays(admin, [today + datetime.timedelta(days=ahead) for ahead in [next_monday, *range(57, 731)]])
    every_day = list(range(1, 8))
    set_open_days(admin, [1])
    slowest = max(save_usual_days(person, every_day, ["monitor"])[1] for person in people)
    print(f"Saving usual days, with one weekday open, took up to {slowest:.1f} s.")
    remove_first_holiday(admin)

    set_open_days(admin, every_day)
    start = time.monotonic()
    wait_for(lambda: len(people[0].call("bookings/upcoming")) == 56, pause=0.1)
    print(f"Six reopened weekdays were booked after {time.monotonic() - start:.0f} s.")
    for ahead in range(1, 57):
        seats = admin.call("days/seating", date=str(today + datetime.timedelta(days=ahead)))["seats"]
        assert len({seat["desk_id"] for seat in seats}) == len(seats) == DESKS
    for person in people[DESKS:]:
        assert not any(booking["is_usual"] for booking in person.call("bookings/upcoming"))

    # One of this person's 56 days was booked by hand.
    for change, weekdays, booked in [("New needs", every_day, 0), ("Dropping", [], 0), ("Adding", every_day, 55)]:
        outcome, seconds = save_usual_days(people[0], weekdays, [])
        print(f"{change}, on every day of a full office, took {seconds:.1f} s.")
        assert outcome == {"booked": booked, "missed": 0, "unmet": 0}, outcome


def main():
    admin = signed_in("admin")
    people = set_up_office(admin)
    today = datetime.date.today()
    monday = str(today + datetime.timedelta(days=14 - today.weekday()))

    start = time.monotonic()
    with ThreadPoolExecutor(8) as pool:
        answers = list(pool.map(lambda person: book(person, monday), people))
    print(f"A booking took {(time.monotonic() - start) / PEOPLE * 1000:.0f} ms on average.")

    assert answers.count("confirmed") == DESKS, set(answers)
    assert answers.count("Every desk is taken that day.") == PEOPLE - DESKS, set(answers)
    seats = admin.call("days/seating", date=monday)["seats"]
    assert len({seat["desk_id"] for seat in seats}) == len(seats) == DESKS
    fill_with_usual_days(admin, people, today)


def with_server(scene):
    program, start = os.path.abspath(sys.argv[1]), os.getcwd()
    settings = {"PORT": PORT, "ADMIN_EMAIL": "admin@example.com", "ADMIN_PASSWORD": PASSWORD, "SMTP": "log"}
    with tempfile.TemporaryDirectory() as folder:
        os.chdir(folder)
        with open("server.log", "w") as output:
            server = subprocess.Popen([program], env=settings, stdout=output, stderr=output)
        try:
            wait_for(is_serving)
            scene()
        finally:
            server.terminate()
            server.wait()
            os.chdir(start)


if __name__ == "__main__":
    with_server(main)
