#!/usr/bin/env python3
"""Starts the built server on data from before possible repeats were warned of, and works on it.

old_data.zip is a store that the release of saved/0002 wrote. That release also took text with
nothing visible in it, and let one person accept a gap and release it. Cal recorded the deliveries,
and the admin did the rest. PO-1001 has the notes DN-1 and DN 1, and the invoices below. PO-1002's
supplier, its item and its one note are each a zero-width space.
"""
import pathlib
from built_server import DATE, eventually, invoice_id, line, server, signed_in, standing

UNSEEN = "\u200b"

# Each has its number, its price, its stage, and the reason for each step of its history.
INVOICES = [
    ("INV-7", 2, "released", ["", ""]),
    ("INV 7", 2, "ready", [""]),
    ("INV-8", 3, "released", ["", UNSEEN, ""]),
    ("INV-9", 3, "ready", ["", "Agreed"]),
    (UNSEEN, 2, "ready", [""]),
]


def read_it_back(clerk):
    for position, (number, price, stage, reasons) in enumerate(INVOICES):
        id = invoice_id(1001, position)
        assert clerk.invoice(id)["bill"] == {"number": number, "line": line(10, 1, price), "due_on": DATE}
        assert clerk.invoice(id)["stages"] == [stage]
        assert clerk.reasons(id) == reasons
        assert len({event["who"] for event in clerk.sheet(id)["events"]}) == 1

    for order, notes in [(1001, ["DN-1", "DN 1"]), (1002, [UNSEEN])]:
        rows = clerk.call("orders/one", number=order)["deliveries"]
        assert [(row["receipt"]["note_number"], row["units"]) for row in rows] == [(it, 50) for it in notes]


def find_what_new_papers_repeat(clerk):
    bill = {"number": "INV7", "line": line(1, 1, 2), "due_on": DATE}
    warning = clerk.call("payables/possible_repeats", order=1001, bill=bill)
    assert [it["number"] for it in warning["newest"]] == ["INV 7", "INV-7"]

    receipt = {"note_number": "DN1", "packs": bill["line"]["packs"], "arrived_on": DATE}
    warning = clerk.call("deliveries/possible_repeats", order=1001, receipt=receipt)
    assert [it["note_number"] for it in warning["newest"]] == ["DN 1", "DN-1"]


def void_the_unseen_invoice(clerk):
    links = [row["link_text"] for row in clerk.call("payables/open_invoices")]
    assert links == ["INV 7", "INV-9", "(no number)"]
    clerk.call("payables/void", id=invoice_id(1001, 4), reason="It has no number")
    assert clerk.invoice(invoice_id(1001, 4))["stages"] == ["voided"]


def try_releasing_own_gap(admin):
    seen = standing(admin.invoice(invoice_id(1001, 3)))
    assert "another clerk has to release it" in admin.refusal("payables/release", seen=seen)


def raise_the_unseen_order(buyer):
    was = buyer.call("orders/one", number=1002)["books"]["terms"]
    now = {"supplier": UNSEEN, "item": UNSEEN, "line": line(101, 1, 2), "due_on": DATE}
    assert buyer.call("orders/amend", number=1002, change={"was": was, "now": now}) == now


with server(pathlib.Path(__file__).with_name("old_data.zip")):
    admin, cal = eventually(lambda: signed_in("admin@example.com")), signed_in("cal@example.com")
    read_it_back(cal)
    find_what_new_papers_repeat(cal)
    void_the_unseen_invoice(cal)
    try_releasing_own_gap(admin)
    raise_the_unseen_order(admin)
