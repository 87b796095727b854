#!/usr/bin/env -S python3 -B
"""Runs the built program, $PROGRAM, against a relay on the loopback address, in an empty folder."""
import os
import pathlib
import ssl
import subprocess

from shop import APPROVED, FLIPPED, log, save, shop, tool_table, wait_for

subprocess.run(
    "openssl req -x509 -newkey ec -pkeyopt ec_paramgen_curve:P-256 -nodes -days 2 -subj /CN=relay "
    "-addext subjectAltName=IP:127.0.0.1 -addext basicConstraints=CA:FALSE "
    "-keyout relay.key -out relay.pem".split(),
    check=True,
    capture_output=True,
)
context = ssl.SSLContext(ssl.PROTOCOL_TLS_SERVER)
context.load_cert_chain("relay.pem", "relay.key")

# Mail goes by STARTTLS, whatever the controller is called, and a refused one holds up no other.
with shop("secure", tls=context) as mails:
    save("spam")
    wait_for(lambda: "no thanks" in log())
    save("Fräse 3")
    save(os.fsdecode(b"odd\r\nBcc: \xff"))
    wait_for(lambda: len(mails) == 2)
    assert sorted(mail["Subject"] for mail in mails) == [
        "Fräse 3: 1 probable sign flip, 1 beyond tolerance",
        "odd\ufffd\ufffdBcc: \ufffd: 1 probable sign flip, 1 beyond tolerance",
    ]
    for mail in mails:
        assert mail["To"] == "lead@shop.example" and mail["Bcc"] is None
        assert "G54 X: saved 125400, baseline -125400" in mail.get_content()

# A name that's longer than a line of mail may be, or that looks like an encoded one, arrives whole.
with shop("names", "--no-tls") as mails:
    controllers = ["m" * 250, "ä" * 125, "=?utf-8?q?x?=", " two  spaces "]
    offset = "T" * 2000
    for controller in controllers:
        save(controller, f"{offset} L=-500\n%END\n", f"{offset} L=500\n%END\n")
    wait_for(lambda: len(mails) == len(controllers))
    texts = [mail.get_content().splitlines() for mail in mails]
    assert {lines[0] for lines in texts} == {f"Backup: {name}/night" for name in controllers}
    assert all(f"  {offset} L: saved -500, baseline 500" in lines for lines in texts)

# Nothing is sent in the clear unless the operator says so.
with shop("insecure") as mails:
    save("mill")
    wait_for(lambda: "see --no-tls" in log())
    assert mails == []

# A summary that's too large for the relay is shortened, and a disk image in the share is harmless.
with shop("large", "--no-tls") as mails:
    save("mill", tool_table(100_000, -1), tool_table(100_000, 1))
    with open("share/mill/disk.img", "wb") as image:
        image.truncate(100 << 30)
    wait_for(lambda: mails and os.listdir("state/sent") and "left for later" in log())
    assert mails[0]["Subject"] == "mill: 100,000 probable sign flips, 100,000 beyond tolerance"
    [kept] = pathlib.Path("state/sent").iterdir()
    assert f"sent/{kept.name}" in mails[0].get_content()
    assert "T99999 L: saved -199999, baseline 199999" in kept.read_text()

# However and whenever a relay says that a mail is too large, it's shortened, and only then.
with shop("refusals", tls=context) as mails:
    for_size = ["552", "552 5.3.4", "554 5.3.4", "550 5.2.3"]
    for_other_reasons = ["451 4.3.4", "452 4.3.1", "550", "554 5.7.1", "554 5.3.40"]
    for reply in for_size + for_other_reasons:
        save(f"{reply} late", tool_table(2000, -1), tool_table(2000, 1))
        # This one is more than the connection can buffer.
        save(f"{reply} early", tool_table(50_000, -1), tool_table(50_000, 1))
    tries = 2 * len(for_size + for_other_reasons)
    wait_for(lambda: len(mails) + log().count("for another 10s") == tries)
    expected = [f"{reply} {when}" for reply in for_size for when in ["early", "late"]]
    assert sorted(mail["Subject"].split(":")[0] for mail in mails) == sorted(expected), log()
    assert all("refused the whole summary" in mail.get_content() for mail in mails)

# A file that's too large for memory holds up no backup, even if it ends as a backup might.
with shop("huge", "--no-tls") as mails:
    os.makedirs("share/lathe")
    for name, ending in [("history", b"\n%END\n"), ("padded", b" " * 4096)]:
        with open(f"share/lathe/{name}", "wb") as huge:
            huge.seek(100 << 30)
            huge.write(ending)
    wait_for(lambda: log().count("can't be checked yet") == 2)
    save("mill")
    wait_for(lambda: mails)
    assert mails[0]["Subject"] == "mill: 1 probable sign flip, 1 beyond tolerance"

# A whole shop saves at once.
with shop("busy", "--no-tls") as mails:
    for number in range(100):
        save(f"mill-{number}", tool_table(1000, 1), tool_table(1000, 1))
    wait_for(lambda: len(os.listdir("state/sent")) == 100)
    expected = [f"mill-{number}: all offsets within tolerance" for number in range(100)]
    assert sorted(mail["Subject"] for mail in mails) == sorted(expected)

# Real events tell a save from a change of permissions, and real dates tell which backup is older.
with shop("dates", "--no-tls") as mails:

    def save_dated(name, backup, date=315_532_800):
        count = len(mails)
        save("mill", backup, name=f".{name}")
        os.utime(f"share/mill/.{name}", (date, date))
        os.rename(f"share/mill/.{name}", f"share/mill/{name}")
        wait_for(lambda: len(mails) > count)

    for name, backup in [("day", FLIPPED), ("night", APPROVED), ("day", FLIPPED)]:
        save_dated(name, backup)
    os.chmod("share/mill/night", 0o600)
    open("share/mill/night", "a").close()
    save_dated("early", APPROVED, date=0)
    flip, clean = "1 probable sign flip, 1 beyond tolerance", "all offsets within tolerance"
    expected = [f"mill: {flip}", f"mill: {clean}", f"mill: {flip}", f"mill, older backup: {clean}"]
    assert [mail["Subject"] for mail in mails] == expected, log()
