#!/usr/bin/env -S python3 -B
"""Runs the built program, $PROGRAM, against relays that fail, each in a folder of its own."""
import multiprocessing
import os
import re
import time

from shop import APPROVED, Session, log, save, shop, tool_table, wait_for


def cut_short(reply):
    """A mail that the relay hung up on stays in the outbox, whatever the relay said first."""

    class Hasty(Session):
        def receive(self):
            self.rfile.read(1000)
            if reply:
                self.say(reply)
            time.sleep(0.3)
            return None

    def tools(length):
        return "".join(f"T{tool} L={length}\n" for tool in range(200_000)) + "%END\n"

    with shop(f"cut short by {reply}", "--no-tls", session=Hasty):
        save("mill-3", tools(-100_000), tools(100_000))
        wait_for(lambda: log().count("stays in the outbox") == 2 or "mailed" in log())
        assert len(os.listdir("state/outbox")) == 1 and os.listdir("state/sent") == [], log()


def name_in(mail):
    return mail.get_content().splitlines()[0].removeprefix("Backup: ")


def waiting():
    return [name for name in os.listdir("state/outbox") if not name.startswith(".")]


def fails_once(first_to_arrive, *failures):
    """While day and night wait, the relay's next sessions fail, each at a stage with a reply."""
    plan = None

    class Failing(Session):
        def setup(self):
            super().setup()
            failure = "greeting 421" if plan is None else plan.pop(0) if plan else "never"
            self.stage, _, self.reply = failure.partition(" ")

        def breaks_off(self, line):
            is_there = line.startswith(self.stage.encode())
            if is_there and self.reply:
                self.say(f"{self.reply} no")
            return is_there

        def take(self, mail):
            if self.stage != "text":
                return super().take(mail)
            return f"{self.reply} no" if self.reply else None

    with shop(", ".join(failures) or "outage", "--no-tls", session=Failing) as mails:
        save("mill-3", APPROVED, name="day")
        wait_for(lambda: "421" in log())
        save("mill-3", name="night")
        wait_for(lambda: len(waiting()) == 2)
        plan = list(failures)
        wait_for(lambda: len(mails) == 2)
        assert name_in(mails[0]) == f"mill-3/{first_to_arrive}", (failures, log())
        assert {name_in(mail) for mail in mails} == {"mill-3/day", "mill-3/night"}


def refused_text(is_lifted_first):
    """A refused mail is only passed while it's still refused, and arrives once it's taken."""
    is_refused = True

    class Choosy(Session):
        def take(self, mail):
            return "554 no" if is_refused and name_in(mail) == "mill-3/day" else super().take(mail)

    with shop(f"refused text {is_lifted_first}", "--no-tls", session=Choosy) as mails:
        save("mill-3", APPROVED, name="day")
        wait_for(lambda: "554" in log())
        is_refused = not is_lifted_first
        save("mill-3", name="night")
        if is_refused:
            wait_for(lambda: os.listdir("state/sent"))
            assert len(mails) == 1 and len(waiting()) == 1
            is_refused = False
        wait_for(lambda: len(mails) == 2)
        expected = ["mill-3/day", "mill-3/night"]
        assert list(map(name_in, mails)) == expected[:: 1 if is_lifted_first else -1], log()


def no_room():
    """A mail that holds up its own controller's holds up no other's."""

    class Cramped(Session):
        def say(self, reply):
            super().say("250-relay\r\n250 SIZE" if reply == "250 relay" else reply)

        def breaks_off(self, line):
            is_large = re.search(rb"SIZE=\d{5}", line)
            if is_large:
                self.say("452 4.3.1 no room")
            return is_large

    with shop("no room", "--no-tls", session=Cramped) as mails:
        save("mill-3", tool_table(500, -1), tool_table(500, 1), name="day")
        wait_for(lambda: "no room" in log())
        save("mill-3", tool_table(500, 1), tool_table(500, 1), name="night")
        wait_for(lambda: len(waiting()) == 2)
        save("lathe")
        wait_for(lambda: mails)
        assert list(map(name_in, mails)) == ["lathe/night"], log()


# The scenes spend their time waiting for retries, so they run side by side.
scenes = [(cut_short, reply) for reply in ["250 ok", "251 ok", "451-wait\r\n250 ok", None]]
scenes += [(refused_text, False), (refused_text, True), (no_room,), (fails_once, "day")]
for stage in ["greeting", "EHLO", "MAIL", "RCPT", "DATA", "text"]:
    first = "night" if stage == "text" else "day"
    scenes += [(fails_once, first, stage + reply) for reply in ["", " 554"]]
    scenes += [(fails_once, "day", stage + reply) for reply in [" 421", " 451"]]

# A mail that's too large is shortened, and what counts is how that try ends.
scenes += [
    (fails_once, "night", "MAIL 552", "MAIL 552"),
    (fails_once, "night", "text 552", "text 552"),
    (fails_once, "night", "MAIL 552", "text 554"),
    (fails_once, "day", "text 552", "greeting 421"),
    (fails_once, "day", "text 552", "text 451"),
]
with multiprocessing.get_context("fork").Pool(len(scenes)) as pool:
    results = [pool.apply_async(scene, arguments) for scene, *arguments in scenes]
    pool.close()
    pool.join()
for result in results:
    result.get()
