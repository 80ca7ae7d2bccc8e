#!/usr/bin/env python3
"""Starts the built server on data from before there were credit notes, and credits its invoices.

before_credits.zip is a store that the release of saved/0003 wrote. Each of its three orders is for
10 packs of 24 at $48, which the admin received, and has one invoice. Cal released A, for $480. B
and C are open at $540, and the admin accepted their gaps.
"""
import csv, pathlib
from built_server import eventually, server, signed_in, standing

A, B, C = ({"order": order, "position": 0} for order in [1001, 1002, 1003])

# As that release wrote it.
OLD_ROW = "2027-01-08T12:26:15.799Z,Cal,Acme,A,PO-1001,Gloves,240,480.00,2020-01-31,240 from DN-1".split(",")


def download(clerk):
    return list(csv.reader(clerk.call("register/as_csv").splitlines()))[1:]


def invoice(clerk, id):
    return clerk.call("invoices/one", id=id)["invoice"]


with server(pathlib.Path(__file__).with_suffix(".zip")):
    cal = eventually(lambda: signed_in("cal@example.com"))
    assert download(cal) == [OLD_ROW + [""]]
    cal.call("credits/enter", id=A, note={"number": "CN-1", "units": 0, "amount": 48})
    released, credited = download(cal)
    assert released == OLD_ROW + [""] and credited[6:] == ["0", "-48.00", "", "", "'CN-1"]

    assert invoice(cal, B)["stages"] == invoice(cal, C)["stages"] == ["ready"]
    cal.call("payables/release", seen=standing(invoice(cal, B)))
    cal.call("credits/enter", id=C, note={"number": "CN-2", "units": 0, "amount": 40})
    assert "accept this invoice's price gap" in cal.refusal("payables/release", seen=standing(invoice(cal, C)))
    assert [event["reason"] for event in cal.call("invoices/one", id=C)["events"]] == ["", "Agreed", ""]
