#!/usr/bin/env python3
"""Runs the built program, $PROGRAM, against a relay on the loopback address, in an empty folder."""
import contextlib
import email
import email.policy
import os
import pathlib
import socketserver
import ssl
import subprocess
import threading
import time

SIZE_LIMIT = 100_000
APPROVED = "G54 X=-125400 Y=88250\n%END\n"
FLIPPED = "G54 X=125400 Y=88250\n%END\n"


class Session(socketserver.StreamRequestHandler):
    """Refuses a mail that's too large, and any about the controller named spam.

    A controller that's named like "554 5.3.4 early" chooses the reply to a large mail, and has it
    sent before the mail's end, with the connection then closed.
    """

    def say(self, reply):
        self.connection.sendall(reply.encode() + b"\r\n")

    def handle(self):
        self.say("220 relay")
        while line := self.rfile.readline():
            verb = line.split()[0]
            if verb == b"EHLO":
                self.say("250-relay\r\n250 STARTTLS" if self.server.tls else "250 relay")
            elif verb == b"STARTTLS":
                self.say("220 go ahead")
                self.connection = self.server.tls.wrap_socket(self.connection, server_side=True)
                self.rfile = self.connection.makefile("rb")
            elif verb == b"DATA":
                self.say("354 go ahead")
                reply = self.receive()
                self.say(reply)
                if reply.endswith("early"):
                    return
            elif verb == b"QUIT":
                return
            else:
                self.say("250 ok")

    def receive(self):
        data, refusal = bytearray(), None
        while (line := self.rfile.readline()) not in (b".\r\n", b""):
            data += line.removeprefix(b".")
            if len(data) > SIZE_LIMIT and not refusal:
                controller = email.message_from_bytes(data)["Subject"].split(":")[0]
                refusal = controller if controller[0].isdigit() else "552 too large"
                if refusal.endswith("early"):
                    break
        if refusal:
            return refusal
        mail = email.message_from_bytes(data, policy=email.policy.default)
        if mail["Subject"].startswith("spam"):
            return "554 no thanks"
        self.server.mails.append(mail)
        return "250 queued"


def write(path, text):
    pathlib.Path(path).parent.mkdir(parents=True, exist_ok=True)
    pathlib.Path(path).write_text(text)


def log():
    return pathlib.Path("log").read_text(errors="replace")


def wait_for(condition):
    deadline = time.monotonic() + 50
    while not condition():
        assert time.monotonic() < deadline, log()[-2000:]
        time.sleep(0.05)


@contextlib.contextmanager
def shop(folder, *flags, tls=None):
    """Starts a relay and a watcher in a new folder, and yields the list of mails that arrive."""
    os.makedirs(f"{folder}/share")
    os.makedirs(f"{folder}/approved")
    roots = os.path.abspath("relay.pem")
    os.chdir(folder)
    relay = socketserver.ThreadingTCPServer(("127.0.0.1", 0), Session)
    relay.daemon_threads, relay.mails, relay.tls = True, [], tls
    threading.Thread(target=relay.serve_forever, daemon=True).start()
    options = (
        "--backups share --baselines approved --state state --tolerance 10 --settle 200ms "
        f"--relay 127.0.0.1:{relay.server_address[1]} --from cnc@shop.example --to lead@shop.example"
    )
    watcher = subprocess.Popen(
        [os.environ["PROGRAM"], *options.split(), *flags],
        stdout=subprocess.DEVNULL,
        stderr=open("log", "w"),
        env={**os.environ, "SSL_CERT_FILE": roots},
    )
    try:
        wait_for(lambda: "watching" in log())
        yield relay.mails
    finally:
        watcher.kill()
        watcher.wait()
        relay.shutdown()
        os.chdir("..")


def save(controller, backup=FLIPPED, baseline=APPROVED):
    write(f"approved/{controller}.txt", baseline)
    write(f"share/{controller}/night", backup)


def tool_table(tools, sign):
    lines = (f"T{tool} L={sign * (100_000 + tool)} R=5000\n" for tool in range(tools))
    return "".join(lines) + "%END\n"


subprocess.run(
    "openssl req -x509 -newkey ec -pkeyopt ec_paramgen_curve:P-256 -nodes -days 2 -subj /CN=relay "
    "-addext subjectAltName=IP:127.0.0.1 -addext basicConstraints=CA:FALSE "
    "-keyout relay.key -out relay.pem".split(),
    check=True,
    capture_output=True,
)
context = ssl.SSLContext(ssl.PROTOCOL_TLS_SERVER)
context.load_cert_chain("relay.pem", "relay.key")

# Mail goes by STARTTLS, whatever the controller is called, and a refused one holds up no other.
with shop("secure", tls=context) as mails:
    save("spam")
    wait_for(lambda: "no thanks" in log())
    save("Fräse 3")
    save(os.fsdecode(b"odd\r\nBcc: \xff"))
    wait_for(lambda: len(mails) == 2)
    assert sorted(mail["Subject"] for mail in mails) == [
        "Fräse 3: 1 probable sign flip, 1 beyond tolerance",
        "odd\ufffd\ufffdBcc: \ufffd: 1 probable sign flip, 1 beyond tolerance",
    ]
    for mail in mails:
        assert mail["To"] == "lead@shop.example" and mail["Bcc"] is None
        assert "G54 X: saved 125400, baseline -125400" in mail.get_content()

# A name that's longer than a line of mail may be, or that looks like an encoded one, arrives whole.
with shop("names", "--no-tls") as mails:
    controllers = ["m" * 250, "ä" * 125, "=?utf-8?q?x?=", " two  spaces "]
    offset = "T" * 2000
    for controller in controllers:
        save(controller, f"{offset} L=-500\n%END\n", f"{offset} L=500\n%END\n")
    wait_for(lambda: len(mails) == len(controllers))
    texts = [mail.get_content().splitlines() for mail in mails]
    assert {lines[0] for lines in texts} == {f"Backup: {name}/night" for name in controllers}
    assert all(f"  {offset} L: saved -500, baseline 500" in lines for lines in texts)

# Nothing is sent in the clear unless the operator says so.
with shop("insecure") as mails:
    save("mill")
    wait_for(lambda: "see --no-tls" in log())
    assert mails == []

# A summary that's too large for the relay is shortened, and a disk image in the share is harmless.
with shop("large", "--no-tls") as mails:
    save("mill", tool_table(100_000, -1), tool_table(100_000, 1))
    with open("share/mill/disk.img", "wb") as image:
        image.truncate(100 << 30)
    wait_for(lambda: mails and os.listdir("state/sent") and "left for later" in log())
    assert mails[0]["Subject"] == "mill: 100,000 probable sign flips, 100,000 beyond tolerance"
    [kept] = pathlib.Path("state/sent").iterdir()
    assert f"sent/{kept.name}" in mails[0].get_content()
    assert "T99999 L: saved -199999, baseline 199999" in kept.read_text()

# However and whenever a relay says that a mail is too large, it's shortened, and only then.
with shop("refusals", tls=context) as mails:
    for_size = ["552", "552 5.3.4", "554 5.3.4", "550 5.2.3"]
    for_other_reasons = ["451 4.3.4", "452 4.3.1", "550", "554 5.7.1", "554 5.3.40"]
    for reply in for_size + for_other_reasons:
        save(f"{reply} late", tool_table(2000, -1), tool_table(2000, 1))
        # This one is more than the connection can buffer.
        save(f"{reply} early", tool_table(50_000, -1), tool_table(50_000, 1))
    tries = 2 * len(for_size + for_other_reasons)
    wait_for(lambda: len(mails) + log().count("for another 10s") == tries)
    expected = [f"{reply} {when}" for reply in for_size for when in ["early", "late"]]
    assert sorted(mail["Subject"].split(":")[0] for mail in mails) == sorted(expected), log()
    assert all("refused the whole summary" in mail.get_content() for mail in mails)

# A file that's too large for memory holds up no backup, even if it ends as a backup might.
with shop("huge", "--no-tls") as mails:
    os.makedirs("share/lathe")
    for name, ending in [("history", b"\n%END\n"), ("padded", b" " * 4096)]:
        with open(f"share/lathe/{name}", "wb") as huge:
            huge.seek(100 << 30)
            huge.write(ending)
    wait_for(lambda: log().count("can't be checked yet") == 2)
    save("mill")
    wait_for(lambda: mails)
    assert mails[0]["Subject"] == "mill: 1 probable sign flip, 1 beyond tolerance"

# A whole shop saves at once.
with shop("busy", "--no-tls") as mails:
    for number in range(100):
        save(f"mill-{number}", tool_table(1000, 1), tool_table(1000, 1))
    wait_for(lambda: len(os.listdir("state/sent")) == 100)
    expected = [f"mill-{number}: all offsets within tolerance" for number in range(100)]
    assert sorted(mail["Subject"] for mail in mails) == sorted(expected)
