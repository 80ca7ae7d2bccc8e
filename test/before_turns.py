#!/usr/bin/env python3
"""Starts the built server on data from before changes had turns, where the saved times decide.

before_turns.zip is a store that the release of saved/0005 wrote. Each of its three orders is for 10
packs of 24 at $48, and has all arrived. A was voided, and then its copy was rejected. B was voided
after its copy's rejection. C-1 was released on the third order, and then D on the first. C 1 was
entered as a possible repeat, and is ready.
"""
import pathlib
from built_server import eventually, invoice_id, running_in, signed_in, standing, unpacked

A, B, REPEAT = invoice_id(1001, 0), invoice_id(1002, 1), invoice_id(1003, 1)

with unpacked(pathlib.Path(__file__).with_suffix(".zip")) as folder:
    with running_in(folder):
        cal = eventually(lambda: signed_in("cal@example.com"))
        assert [row[3].lstrip("'") for row in cal.download()] == ["C-1", "D"]
        refusal = cal.refusal("payables/restore", seen={"id": A, "times_restored": 0}, reason="Mistake")
        assert "Admin rejected invoice A, on PO-1001" in refusal
        cal.call("payables/restore", seen={"id": B, "times_restored": 0}, reason="Mistake")

        # A page from that release doesn't say how many reasons it gave.
        assert "changed_elsewhere" in cal.refusal("payables/release", seen=standing(cal.invoice(REPEAT)))
        cal.call("payables/release", seen=standing(cal.invoice(REPEAT)), reasons_shown=1)

    with running_in(folder):
        cal = eventually(lambda: signed_in("cal@example.com"))
        cal.call("payables/release", seen=standing(cal.invoice(B)))
        assert [row[3].lstrip("'") for row in cal.download()] == ["C-1", "D", "C 1", "B"]
