"""What the scripts here share: the built server, a client for it, and an office with the largest floor."""
import json, os, re, subprocess, sys, tempfile, time, urllib.error, urllib.request

COLUMNS, ROWS = 24, 16
DESKS = COLUMNS * ROWS
PORT = os.environ.get("PORT", "8099")
URL, PASSWORD = f"http://127.0.0.1:{PORT}", "a-long-test-password"


class Client:
    def __init__(self):
        self.cookie = ""

    def call(self, export, **arguments):
        headers = {"content-type": "application/json", "origin": URL, "cookie": self.cookie}
        request = urllib.request.Request(f"{URL}/_calls/{export}", json.dumps(arguments).encode(), headers)
        with urllib.request.urlopen(request, timeout=60) as reply:
            if cookies := reply.headers.get_all("set-cookie"):
                self.cookie = "; ".join(cookie.split(";")[0] for cookie in cookies)
            return json.loads(reply.read() or "null")


def wait_for(answer, pause=0.01):
    for _ in range(3000):
        if found := answer():
            return found
        time.sleep(pause)
    raise TimeoutError(answer)


def is_serving():
    try:
        return urllib.request.urlopen(f"{URL}/healthz", timeout=5).status == 200
    except OSError:
        return False


def mailed_codes():
    with open("server.log") as log:
        return re.findall(r"/reset#([\w.-]+)[^\w.-]", log.read())  # The last may be half written.


def signed_in(name):
    client = Client()
    client.call("account/sign_in", email=f"{name}@example.com", password=PASSWORD)
    return client


def set_up_office(admin, headcount, team_count):
    for number in range(DESKS):
        square = {"column": number % COLUMNS + 1, "row": number // COLUMNS + 1}
        admin.call("desks/add", square=square, kinds=["monitor"])
    people = []
    for number in range(headcount):
        admin.call("people/invite", name=f"p{number}", email=f"p{number}@example.com", role="member")
        [code] = wait_for(lambda: mailed_codes()[number:])
        Client().call("reset/set_password", code=code, password=PASSWORD)
        people.append(signed_in(f"p{number}"))
    teams = [admin.call("teams/add", name=f"Team {number}") for number in range(team_count)]
    for number, person in enumerate(admin.call("teams/directory")["people"]):
        admin.call("teams/add_member", id=teams[number % team_count], person_id=person["id"])
    return people


def book(person, date):
    try:
        person.call("bookings/book", date=date, choice={"needs": ["monitor"]})
        return "confirmed"
    except urllib.error.HTTPError as refusal:
        return json.load(refusal)["message"]


def save_usual_days(person, weekdays, needs):
    """Returns the outcome, and how many seconds it took."""
    seen, start = person.call("usual_days/mine"), time.monotonic()
    outcome = person.call("usual_days/save", seen=seen, routine={"weekdays": weekdays, "needs": needs})
    return outcome, time.monotonic() - start


def set_open_days(admin, open_days):
    saved = admin.call("office/settings")
    admin.call("office/update", change={"was": saved, "now": {**saved, "open_days": open_days}})


def with_server(scene):
    program, start = os.path.abspath(sys.argv[1]), os.getcwd()
    settings = {"PORT": PORT, "ADMIN_EMAIL": "admin@example.com", "ADMIN_PASSWORD": PASSWORD, "SMTP": "log"}
    with tempfile.TemporaryDirectory() as folder:
        os.chdir(folder)
        with open("server.log", "w") as output:
            server = subprocess.Popen([program], env=settings, stdout=output, stderr=output)
        try:
            wait_for(is_serving)
            scene()
        finally:
            server.terminate()
            server.wait()
            os.chdir(start)
