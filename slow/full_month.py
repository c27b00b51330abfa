#!/usr/bin/env python3
"""Fills a month of the built server with 90,000 of the largest corrections, all pushing one subtotal
the same way, and reissues it. This takes a few minutes. Run `stet build` first."""
import os, pathlib, sys, tempfile
from decimal import Decimal

PROJECT = pathlib.Path(__file__).resolve().parent.parent
sys.dont_write_bytecode = True
sys.path.append(str(PROJECT / "test"))
from ten_years import LARGEST, invite_bookkeeper, running_server, signed_in

FIGURES = {"Revenue": 100_000, "Cost of sales": 60_000, "Gross profit": 40_000, "Payroll": 20_000}
LINES = [dict(id=i, name=name, total=FIGURES[name], tolerance=1000) for i, name in enumerate(FIGURES)]
FULL, OTHER = "2026-01", "2025-12"


def hand_in(bo, month, line, amount):
    return bo.call("corrections/hand_in", found=dict(month=month, line=line, amount=amount, reason="x"))


def fill_month(cleo, bo):
    gross_profit = dict(line=2, added=[0], subtracted=[1])
    cleo.call("months/record", entered=dict(month=FULL, lines=LINES, subtotals=[gross_profit]))
    cleo.call("months/record", entered=dict(month=OTHER, lines=LINES))
    for line, amount in [(0, LARGEST), (1, -LARGEST)] * 45_000:
        cleo.call("corrections/accept", seen=dict(number=hand_in(bo, FULL, line, amount), revision=1))

    try:
        hand_in(bo, FULL, 3, 1)
    except AssertionError as refusal:
        assert "January 2026 is full" in str(refusal)
    else:
        sys.exit("The month took one more.")
    hand_in(bo, OTHER, 3, 1)


def check_reissue(cleo):
    summary = cleo.call("months/list")[0]
    assert (summary["level"], summary["accepted_count"]) == ("flagged", 90_000)
    assert len(cleo.call("register/of_month", month=FULL)) == 90_000
    cleo.call("editions/reissue", seen=cleo.call("editions/preview", month=FULL)["basis"], note="Many")
    published = cleo.call("editions/list", month=FULL)[1]["figures"][2]["amount"]
    assert published == Decimal("90000000000039100.00"), published


port = os.environ.setdefault("PORT", "8097")
os.environ.update(PROGRAM=str(PROJECT / "tmp/main"), URL=f"http://127.0.0.1:{port}")
with tempfile.TemporaryDirectory() as folder:
    os.chdir(folder)
    with running_server():
        controller = signed_in("cleo")
        fill_month(controller, invite_bookkeeper(controller))

    with running_server():
        check_reissue(signed_in("cleo"))

print("ok")
