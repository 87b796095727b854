#!/usr/bin/env -S python3 -B
"""Runs the built program, $PROGRAM, against relays that fail, each in a folder of its own."""
import multiprocessing
import os
import time

from shop import Session, log, save, shop, wait_for


def cut_short(reply):
    """A mail that the relay hung up on stays in the outbox, whatever the relay said first."""

    class Hasty(Session):
        def receive(self):
            self.rfile.read(1000)
            if reply:
                self.say(reply)
            time.sleep(0.3)
            return None

    def tools(length):
        return "".join(f"T{tool} L={length}\n" for tool in range(200_000)) + "%END\n"

    with shop(f"cut short by {reply}", "--no-tls", session=Hasty):
        save("mill-3", tools(-100_000), tools(100_000))
        wait_for(lambda: log().count("stays in the outbox") == 2 or "mailed" in log())
        assert len(os.listdir("state/outbox")) == 1 and os.listdir("state/sent") == [], log()


# The scenes spend their time waiting for retries, so they run side by side.
scenes = [(cut_short, reply) for reply in ["250 ok", "251 ok", "451-wait\r\n250 ok", None]]
with multiprocessing.get_context("fork").Pool(len(scenes)) as pool:
    results = [pool.apply_async(scene, arguments) for scene, *arguments in scenes]
    pool.close()
    pool.join()
for result in results:
    result.get()
