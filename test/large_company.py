#!/usr/bin/env python3
"""Fills the built server with a large company's year, and checks what each screen is sent.

One order is a standing one, with a delivery and an invoice for every day.
"""
import http.client, json, os, pathlib, re, subprocess, tempfile, time, timeit

PORT = int(os.environ["PORT"])
ORDERS = int(os.environ.get("ORDERS", 1500))
DAYS = 365
LEFT_OPEN = 200
PASSWORD = "a-long-password"
DATE = "2020-01-31"


class Client:
    def __init__(self):
        self.headers = {"content-type": "application/json", "origin": f"http://127.0.0.1:{PORT}"}

    def call(self, route, **arguments):
        connection = http.client.HTTPConnection("127.0.0.1", PORT, timeout=60)
        connection.request("POST", f"/_calls/{route}", json.dumps(arguments), self.headers)
        reply = connection.getresponse()
        body = reply.read()
        connection.close()
        assert reply.status in (200, 204), (route, reply.status, body)
        if cookie := reply.getheader("set-cookie"):
            self.headers["cookie"] = cookie.split(";")[0]
        return json.loads(body or "null")


def signed_in(email):
    client = Client()
    client.call("account/sign_in", email=email, password=PASSWORD)
    return client


def eventually(attempt):
    for _ in range(600):
        try:
            if result := attempt():
                return result
        except ConnectionError:
            pass
        time.sleep(0.1)
    raise TimeoutError


def line(count, size, price):
    return {"packs": {"count": count, "size": size}, "price": price}


def buy(admin, item, batches):
    """Orders, receives and bills batches of 24 units, each time in another pack size."""
    terms = {"supplier": "Acme", "item": item, "line": line(batches, 24, 48), "due_on": DATE}
    order = {"number": admin.call("orders/place", terms=terms), "supplier": "Acme", "item": item}
    for batch in range(batches):
        number = f"{order['number']}-{batch}"
        receipt = {"note_number": number, "packs": {"count": 4, "size": 6}, "arrived_on": DATE}
        admin.call("deliveries/record", seen=order, receipt=receipt)
        bill = {"number": number, "line": line(2, 12, 24), "due_on": DATE}
        admin.call("payables/enter", seen=order, bill=bill)


def timed(client, route, **arguments):
    start = time.monotonic()
    result = client.call(route, **arguments)
    print(f"{route}: {(time.monotonic() - start) * 1000:.0f} ms")
    return result


def hire(log):
    """Returns an admin who has every job, and a clerk to release what the admin received."""
    admin = eventually(lambda: signed_in("admin@example.com"))
    own_id = admin.call("people/list")[0]["id"]
    for job in ["buyer", "warehouse", "clerk"]:
        admin.call("people/set_job", id=own_id, job=job, has_it=True)
    admin.call("people/invite", name="Cal", email="cal@example.com", jobs=["clerk"])
    link = eventually(lambda: re.search(r"/reset#([\w.-]+)", log.read_text()))
    Client().call("reset/set_password", code=link[1], password=PASSWORD)
    return admin, signed_in("cal@example.com")


def work_a_year(admin, clerk):
    buy(admin, "Milk", DAYS)
    for number in range(ORDERS):
        buy(admin, f"Part {number}", 1)
    for invoice in clerk.call("payables/open_invoices")[:-LEFT_OPEN]:
        clerk.call("payables/release", seen={"id": invoice["id"], "found": invoice["found"]})

    assert timed(clerk, "desks/workload")["to_release"] == LEFT_OPEN
    assert len(timed(clerk, "payables/open_invoices")) == LEFT_OPEN
    assert len(timed(clerk, "payables/find_orders", search="milk")["orders"]) == 1
    assert timed(clerk, "orders/list", query={})["total"] == ORDERS + 1
    assert timed(clerk, "invoices/list", query={"search": "milk"})["total"] == DAYS
    standing = timed(clerk, "orders/one", number=1001)
    assert [delivery["paid_units"] for delivery in standing["deliveries"]] == [24] * DAYS
    assert len(timed(clerk, "register/as_csv").splitlines()) == 1 + DAYS + ORDERS - LEFT_OPEN


def check_cheap(client, route, ordinary, huge):
    """A request may be read once, but not once for each order."""

    def best_time(arguments):
        return min(timeit.repeat(lambda: client.call(route, **arguments), number=1, repeat=5))

    usual, taken = best_time(ordinary), best_time(huge)
    assert taken < 30 * usual + 0.1, f"{route} took {taken:.3f} s, and usually takes {usual:.3f} s"


def send_huge_searches(admin):
    """Tries each text that a query takes, as one long word, as many words and as many choices."""
    patterns = [("é", ""), ("{}", " "), ("progress:{}", ","), ("stages:{}", ",")]
    for pattern, separator in patterns:
        huge = separator.join(pattern.format(number) for number in range(30_000))
        for route in ["orders/list", "invoices/list"]:
            for part in ["search", "filter", "sort"]:
                check_cheap(admin, route, {"query": {}}, {"query": {part: huge}})
        check_cheap(admin, "orders/suppliers", {"typed": "é"}, {"typed": huge})
        check_cheap(admin, "payables/find_orders", {"search": "é"}, {"search": huge})


with tempfile.TemporaryDirectory() as folder:
    log = pathlib.Path(folder, "log")
    settings = {
        "PORT": str(PORT),
        "SMTP": "log",
        "ADMIN_EMAIL": "admin@example.com",
        "ADMIN_PASSWORD": PASSWORD,
    }
    with log.open("w") as output:
        program = os.path.abspath(os.environ["PROGRAM"])
        server = subprocess.Popen([program], cwd=folder, env=settings, stdout=output, stderr=output)
    try:
        admin, clerk = hire(log)
        work_a_year(admin, clerk)
        send_huge_searches(admin)
    finally:
        server.terminate()
        server.wait()
