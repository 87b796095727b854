#!/usr/bin/env -S python3 -B
"""Runs the built program, $PROGRAM, with --report-at, by the real clock."""
import datetime
import multiprocessing
import os
import pathlib
import shutil
import time

from shop import APPROVED, log, save, shop, tool_table, wait_for, write


def report_in(seconds):
    """Sets a zone in which it will soon be 06:15, so that no test waits for a real minute."""
    ahead = int(6 * 3600 + 15 * 60 - seconds - time.time()) % 86400
    os.environ["TZ"] = f"SHOP-{datetime.timedelta(seconds=ahead)}"
    return "--no-tls", "--report-at", "22:15,06:15"


def reports(mails):
    return [mail for mail in mails if mail["Subject"].startswith("Shift report")]


def lost_share():
    """A report goes though the share is gone."""
    with shop("lost", *report_in(15)) as mails:
        save("mill")
        wait_for(lambda: mails)
        shutil.rmtree("share")
        wait_for(lambda: reports(mails))
        ending = " 06:15: CHECK THE FOLDERS, 1 flipped or swapped, 2 new"
        assert mails[1]["Subject"].endswith(ending), log()
        assert mails[1].get_content().startswith("The share can't be listed")


def empty_shop():
    """A report goes even with no controller in it."""
    with shop("empty", *report_in(10)) as mails:
        wait_for(lambda: mails)
        assert mails[0]["Subject"].endswith(" 06:15: CHECK THE FOLDERS")
        assert mails[0].get_content().strip() == "The share and the baselines have no controllers."


def large_report():
    """A summary that's left to a report is kept, and a report that's too large is shortened."""
    with shop("large", *report_in(20)) as mails:
        save("mill", tool_table(100_000, 3), tool_table(100_000, 1))
        wait_for(lambda: os.listdir("state/sent"))
        assert [mail["Subject"].split(": ")[1] for mail in mails] == ["100,000 new"], log()
        [report] = pathlib.Path("state/sent").iterdir()
        [summary] = pathlib.Path("state/kept").iterdir()
        assert f"sent/{report.name}" in mails[0].get_content()
        for kept in report, summary:
            assert "T99999 L: saved 599997, baseline 199999" in kept.read_text()


def many_parked():
    """The last line arrives whole, though it's far longer than a mail's lines may be."""
    names = ["mill", *(f"m{number}" for number in range(10_000))]
    with shop("parked", *report_in(15), "--parked", ",".join(names)) as mails:
        write("approved/mill.txt", APPROVED)
        write("approved/saw.txt", APPROVED)
        wait_for(lambda: mails)
        assert mails[0]["Subject"].endswith(" 06:15: 1 silent"), log()
        assert mails[0].get_content().splitlines()[-1] == "Parked: " + ", ".join(sorted(names))


# The scenes spend their time waiting for the clock, so they run side by side.
scenes = [lost_share, empty_shop, large_report, many_parked]
with multiprocessing.get_context("fork").Pool(len(scenes)) as pool:
    for result in [pool.apply_async(scene) for scene in scenes]:
        result.get()
