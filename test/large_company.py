#!/usr/bin/env python3
"""Tries the built server on a large company's data, with the longest text and with huge searches.

It first fills the server with a year's work, and checks what each screen is sent. One order is a
standing one, with a delivery and an invoice for every day. On top of that data, it then:
- sends huge searches, filters and sorts, which mustn't take much longer than ordinary ones;
- enters and restores many possible repeats, whose names, numbers and reasons are as long as can be;
- credits, voids and restores the largest possible invoice many times, with such text too.

ORDERS, REPEATS, CREDITS and RESTORINGS in the environment set the sizes.
"""
import functools, os, time, timeit
from built_server import DATE, download_rows, hire, line, server, standing

ORDERS = int(os.environ.get("ORDERS", 1500))
REPEATS = int(os.environ.get("REPEATS", 100))
CREDITS = int(os.environ.get("CREDITS", 100))
RESTORINGS = int(os.environ.get("RESTORINGS", 20))
DAYS = 365
LEFT_OPEN = 200


def buy(admin, item, batches):
    """Orders, receives and bills batches of 24 units, each time in another pack size."""
    terms = {"supplier": "Acme", "item": item, "line": line(batches, 24, 48), "due_on": DATE}
    order = {"number": admin.call("orders/place", terms=terms), "supplier": "Acme", "item": item}
    for batch in range(batches):
        # The padding keeps 1001-10 from being a possible repeat of 10011-0.
        number = f"{order['number']}-{batch:03}"
        receipt = {"note_number": number, "packs": {"count": 4, "size": 6}, "arrived_on": DATE}
        admin.call("deliveries/record", seen=order, receipt=receipt)
        bill = {"number": number, "line": line(2, 12, 24), "due_on": DATE}
        admin.call("payables/enter", seen=order, bill=bill)


def timed(client, route, **arguments):
    start = time.monotonic()
    result = client.call(route, **arguments)
    print(f"{route}: {(time.monotonic() - start) * 1000:.0f} ms")
    return result


def work_a_year(admin, clerk):
    buy(admin, "Milk", DAYS)
    for number in range(ORDERS):
        buy(admin, f"Part {number}", 1)
    for invoice in clerk.call("payables/open_invoices")[:-LEFT_OPEN]:
        clerk.call("payables/release", seen=standing(invoice))

    assert timed(clerk, "desks/workload")["to_release"] == LEFT_OPEN
    assert len(timed(clerk, "payables/open_invoices")) == LEFT_OPEN
    assert len(timed(clerk, "payables/find_orders", search="milk")["orders"]) == 1
    assert timed(clerk, "orders/list", query={})["total"] == ORDERS + 1
    assert timed(clerk, "invoices/list", query={"search": "milk"})["total"] == DAYS
    milk = timed(clerk, "orders/one", number=1001)
    assert [delivery["paid_units"] for delivery in milk["deliveries"]] == [24] * DAYS
    assert len(timed(clerk, "register/as_csv").splitlines()) == 1 + DAYS + ORDERS - LEFT_OPEN


def repeat_the_longest_papers(admin):
    """Puts one note and one invoice number on many orders, with text that's longest once it's keyed."""
    name, number, reason = "\ufdfa" * 96, "\ufdfa" * 40, "\ufdfa" * 500
    largest = line(1_000_000, 10_000, 1_000_000)
    receipt = {"note_number": number, "packs": largest["packs"], "arrived_on": DATE}
    bill = {"number": number, "line": largest, "due_on": DATE}
    for count in range(REPEATS):
        for desk, save, supplier, paper in [
            ("deliveries", "record", name, {"receipt": receipt}),
            ("payables", "enter", f"{name}{count}", {"bill": bill}),
        ]:
            goods = {"supplier": supplier, "item": name}
            order = admin.call("orders/place", terms={**goods, "line": largest, "due_on": DATE})
            warning = admin.call(f"{desk}/possible_repeats", order=order, **paper)
            assert (len(warning["newest"]), len(warning["all"])) == (min(count, 10), count)
            seen = {"number": order, **goods}
            admin.call(f"{desk}/{save}", seen=seen, reason=reason, warned_of=warning["all"], **paper)


def restore_the_longest_repeat(admin):
    """Restores an invoice that many others have come to look like while it was voided."""
    name, number, reason = "\ufdfa" * 96, "\ufdfa" * 39 + "7", "\ufdfa" * 500
    bill = {"number": number, "line": line(1_000_000, 10_000, 1_000_000), "due_on": DATE}
    ids = []
    for count in range(1 + REPEATS):
        goods = {"supplier": f"{name}{count}", "item": name}
        order = admin.call("orders/place", terms={**goods, "line": bill["line"], "due_on": DATE})
        seen = {"number": order, **goods}
        ids.append(admin.call("payables/enter", seen=seen, bill=bill, reason=reason, warned_of=ids))
        if count == 0:
            admin.call("payables/void", id=ids[0], reason=reason)

    warning = timed(admin, "payables/repeats_on_restoring", id=ids[0])
    assert warning["all"] == ids[1:]
    seen = {"id": ids[0], "times_restored": 0}
    timed(admin, "payables/restore", seen=seen, reason=reason, repeat_reason=reason, warned_of=warning["all"])

    # A rejection is found behind all of those.
    admin.call("payables/void", id=ids[0], reason=reason)
    goods = {"supplier": f"{name}0", "item": name}
    order = admin.call("orders/place", terms={**goods, "line": line(1, 1, 1), "due_on": DATE})
    copy = admin.call("payables/enter", seen={"number": order, **goods}, bill=bill, reason=reason, warned_of=ids)
    admin.call("gaps/reject", seen=standing(admin.invoice(copy)), reason=reason)
    seen = {"id": ids[0], "times_restored": 1}
    assert f"rejected invoice {number}, on PO-{order}" in admin.refusal("payables/restore", seen=seen, reason=reason)


def credit_the_largest_invoice(admin, clerk):
    """Gives it many credits with the longest text, before and after its release, and many voidings."""
    largest, units, dollars = line(1_000_000, 10_000, 1_000_000), 10**10, 10**12
    goods = {"supplier": "Birch", "item": "Gold"}
    order = {"number": admin.call("orders/place", terms={**goods, "line": largest, "due_on": DATE}), **goods}
    admin.call("deliveries/record", seen=order, receipt={"note_number": "G", "packs": largest["packs"], "arrived_on": DATE})
    id = admin.call("payables/enter", seen=order, bill={"number": "G", "line": largest, "due_on": DATE})

    def note(count, units, amount):
        return {"number": "\ufdfa" * 34 + str(count), "units": units, "amount": amount}

    def take_off_and_void(position, units, amount):
        timed(clerk, "credits/enter", id=id, note=note(position, units, amount))
        assert clerk.invoice(id)["total"] == 0
        timed(clerk, "credits/void", id={"invoice": id, "position": position}, reason="\ufdfa" * 500)

    for count in range(CREDITS):
        clerk.call("credits/enter", id=id, note=note(count, 1, 100))
    units, dollars = units - CREDITS, dollars - 100 * CREDITS
    assert "matched" in timed(clerk, "credits/preview", id=id, units=units - 1, amount=dollars)
    assert "refused" in clerk.call("credits/preview", id=id, units=10**10, amount=10**12)
    take_off_and_void(CREDITS, units - 1, dollars)
    for count in range(RESTORINGS):
        clerk.call("payables/void", id=id, reason="\ufdfa" * 500)
        call = functools.partial(timed, clerk) if count == RESTORINGS - 1 else clerk.call
        call("payables/restore", seen={"id": id, "times_restored": count}, reason="\ufdfa" * 500)
    timed(clerk, "payables/release", seen=standing(clerk.invoice(id)))

    for count in range(CREDITS):
        clerk.call("credits/enter", id=id, note=note(CREDITS + 1 + count, 0, 1))
    take_off_and_void(2 * CREDITS + 1, 0, dollars - CREDITS)
    assert len(timed(clerk, "invoices/one", id=id)["credits"]) == 2 * CREDITS + 2
    rows = [row for row in download_rows(timed(clerk, "register/as_csv")) if row[5] == "Gold"]
    assert len(rows) == CREDITS + 3 and sum(float(row[7]) for row in rows) == dollars - CREDITS


def check_cheap(client, route, ordinary, huge):
    """A request may be read once, but not once for each order."""

    def best_time(arguments):
        return min(timeit.repeat(lambda: client.call(route, **arguments), number=1, repeat=5))

    usual, taken = best_time(ordinary), best_time(huge)
    assert taken < 30 * usual + 0.1, f"{route} took {taken:.3f} s, and usually takes {usual:.3f} s"


def send_huge_searches(admin):
    """Tries each text that a query takes, as one long word, as many words and as many choices."""
    patterns = [("é", ""), ("{}", " "), ("progress:{}", ","), ("stages:{}", ",")]
    for pattern, separator in patterns:
        huge = separator.join(pattern.format(number) for number in range(30_000))
        for route in ["orders/list", "invoices/list"]:
            for part in ["search", "filter", "sort"]:
                check_cheap(admin, route, {"query": {}}, {"query": {part: huge}})
        check_cheap(admin, "orders/suppliers", {"typed": "é"}, {"typed": huge})
        check_cheap(admin, "payables/find_orders", {"search": "é"}, {"search": huge})


with server() as log:
    admin, clerk = hire(log)
    work_a_year(admin, clerk)
    send_huge_searches(admin)
    repeat_the_longest_papers(admin)
    restore_the_longest_repeat(admin)
    credit_the_largest_invoice(admin, clerk)
