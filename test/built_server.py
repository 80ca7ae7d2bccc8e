"""Starts the built server and calls it, for the scripts beside this."""
import contextlib, csv, http.client, json, os, pathlib, re, shutil, subprocess, tempfile, time

PORT = int(os.environ["PORT"])
PASSWORD = "a-long-password"
DATE = "2020-01-31"


@contextlib.contextmanager
def server(data=None):
    """Runs it on what's in the archive `data`, or else on nothing, and yields the path of its log."""
    with unpacked(data) as folder, running_in(folder) as log:
        yield log


@contextlib.contextmanager
def unpacked(data):
    with tempfile.TemporaryDirectory() as folder:
        if data:
            shutil.unpack_archive(data, pathlib.Path(folder, "data"))
        yield folder


@contextlib.contextmanager
def running_in(folder):
    log = pathlib.Path(folder, "log")
    settings = {
        "PORT": str(PORT),
        "SMTP": "log",
        "ADMIN_EMAIL": "admin@example.com",
        "ADMIN_PASSWORD": PASSWORD,
    }
    with log.open("w") as output:
        program = os.path.abspath(os.environ["PROGRAM"])
        process = subprocess.Popen([program], cwd=folder, env=settings, stdout=output, stderr=output)
    try:
        yield log
    finally:
        process.terminate()
        process.wait()


class Refusal(Exception):
    pass


class Client:
    def __init__(self):
        self.headers = {"content-type": "application/json", "origin": f"http://127.0.0.1:{PORT}"}

    def call(self, route, **arguments):
        connection = http.client.HTTPConnection("127.0.0.1", PORT, timeout=60)
        connection.request("POST", f"/_calls/{route}", json.dumps(arguments), self.headers)
        reply = connection.getresponse()
        body = reply.read()
        connection.close()
        if 400 <= reply.status < 500:
            raise Refusal(route, body.decode())
        assert reply.status in (200, 204), (route, reply.status, body)
        if cookie := reply.getheader("set-cookie"):
            self.headers["cookie"] = cookie.split(";")[0]
        return json.loads(body or "null")

    def refusal(self, route, **arguments):
        """Makes a call that has to be refused, and returns the reply's text."""
        try:
            self.call(route, **arguments)
        except Refusal as refusal:
            return refusal.args[1]
        raise AssertionError(f"{route} wasn't refused")

    def sheet(self, id):
        """All that an invoice's page is sent."""
        return self.call("invoices/one", id=id)

    def invoice(self, id):
        return self.sheet(id)["invoice"]

    def reasons(self, id):
        """The reason for each step of an invoice's history."""
        return [event["reason"] for event in self.sheet(id)["events"]]

    def download(self):
        return download_rows(self.call("register/as_csv"))


def signed_in(email):
    client = Client()
    client.call("account/sign_in", email=email, password=PASSWORD)
    return client


def eventually(attempt):
    for _ in range(600):
        try:
            if result := attempt():
                return result
        except ConnectionError:
            pass
        time.sleep(0.1)
    raise TimeoutError


def line(count, size, price):
    return {"packs": {"count": count, "size": size}, "price": price}


def invoice_id(order, position):
    return {"order": order, "position": position}


def download_rows(text):
    """Each row below the headings, as a list of cells."""
    return list(csv.reader(text.splitlines()))[1:]


def standing(invoice):
    """What a screen that shows this invoice sends with a decision about it."""
    return {"id": invoice["id"], "net": invoice["matched"], "found": invoice["found"]}


def hire(log):
    """Returns an admin who has every job, and a clerk to release what the admin received."""
    admin = eventually(lambda: signed_in("admin@example.com"))
    own_id = admin.call("people/list")[0]["id"]
    for job in ["buyer", "warehouse", "clerk"]:
        admin.call("people/set_job", id=own_id, job=job, has_it=True)
    admin.call("people/invite", name="Cal", email="cal@example.com", jobs=["clerk"])
    link = eventually(lambda: re.search(r"/reset#([\w.-]+)", log.read_text()))
    Client().call("reset/set_password", code=link[1], password=PASSWORD)
    return admin, signed_in("cal@example.com")
