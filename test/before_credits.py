#!/usr/bin/env python3
"""Starts the built server on data from before there were credit notes, and credits its invoices.

before_credits.zip is a store that the release of saved/0003 wrote. Each of its three orders is for
10 packs of 24 at $48, which the admin received, and has one invoice. Cal released A, for $480. B
and C are open at $540, and the admin accepted their gaps.
"""
import pathlib
from built_server import eventually, invoice_id, server, signed_in, standing

A, B, C = (invoice_id(order, 0) for order in [1001, 1002, 1003])

# As that release wrote it.
OLD_ROW = "2027-01-08T12:26:15.799Z,Cal,Acme,A,PO-1001,Gloves,240,480.00,2020-01-31,240 from DN-1".split(",")

with server(pathlib.Path(__file__).with_suffix(".zip")):
    cal = eventually(lambda: signed_in("cal@example.com"))
    assert cal.download() == [OLD_ROW + [""]]
    cal.call("credits/enter", id=A, note={"number": "CN-1", "units": 0, "amount": 48})
    released, credited = cal.download()
    assert released == OLD_ROW + [""] and credited[6:] == ["0", "-48.00", "", "", "'CN-1"]

    assert cal.invoice(B)["stages"] == cal.invoice(C)["stages"] == ["ready"]
    cal.call("payables/release", seen=standing(cal.invoice(B)))
    cal.call("credits/enter", id=C, note={"number": "CN-2", "units": 0, "amount": 40})
    assert "accept this invoice's price gap" in cal.refusal("payables/release", seen=standing(cal.invoice(C)))
    assert cal.reasons(C) == ["", "Agreed", ""]
