#!/usr/bin/env python3
"""Starts the built server on data from before invoices could be restored, and restores them.

before_restoring.zip is a store that the release of saved/0004 wrote. Each of its three orders was
for 10 packs of 24 at $48, and has an invoice that Cal voided. A's goods have arrived. B's gap was
accepted, and its order's price was halved after the voiding. C was entered again.
"""
import pathlib
from built_server import eventually, invoice_id, running_in, signed_in, unpacked

A, B, C = (invoice_id(order, 0) for order in [1001, 1002, 1003])


def check_a(clerk):
    assert clerk.invoice(A)["stages"] == ["ready"]
    assert clerk.reasons(A) == ["", "Wrong one", "Mistake", "Again", "Sorry"]


with unpacked(pathlib.Path(__file__).with_suffix(".zip")) as folder:
    with running_in(folder):
        cal = eventually(lambda: signed_in("cal@example.com"))
        cal.call("payables/restore", seen={"id": A, "times_restored": 0}, reason="Mistake")
        cal.call("payables/void", id=A, reason="Again")
        cal.call("payables/restore", seen={"id": A, "times_restored": 1}, reason="Sorry")
        check_a(cal)
        for id, why in [(B, "unit price has changed"), (C, "has been entered again")]:
            assert why in cal.refusal("payables/restore", seen={"id": id, "times_restored": 0}, reason="Mistake")

    with running_in(folder):
        check_a(eventually(lambda: signed_in("cal@example.com")))
