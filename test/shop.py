"""For the scripts: a relay on the loopback address, and the built program, $PROGRAM, beside it."""
import contextlib
import email
import email.policy
import os
import pathlib
import socketserver
import subprocess
import threading
import time

SIZE_LIMIT = 100_000
APPROVED = "G54 X=-125400 Y=88250\n%END\n"
FLIPPED = "G54 X=125400 Y=88250\n%END\n"


class Session(socketserver.StreamRequestHandler):
    """Refuses a mail that's too large, and any about the controller named spam.

    A controller that's named like "554 5.3.4 early" chooses the reply to a large mail, and has it
    sent before the mail's end, with the connection then closed.
    """

    def say(self, reply):
        self.connection.sendall(reply.encode() + b"\r\n")

    def breaks_off(self, line):
        """A subclass may end the session here, before the greeting or the answer to a command."""
        return False

    def handle(self):
        if self.breaks_off(b"greeting"):
            return
        self.say("220 relay")
        while (line := self.rfile.readline()) and not self.breaks_off(line):
            verb = line.split()[0]
            if verb == b"EHLO":
                self.say("250-relay\r\n250 STARTTLS" if self.server.tls else "250 relay")
            elif verb == b"STARTTLS":
                self.say("220 go ahead")
                self.connection = self.server.tls.wrap_socket(self.connection, server_side=True)
                self.rfile = self.connection.makefile("rb")
            elif verb == b"DATA":
                self.say("354 go ahead")
                reply = self.receive()
                if reply is None:
                    return
                self.say(reply)
                if reply.endswith("early"):
                    return
            elif verb == b"QUIT":
                return
            else:
                self.say("250 ok")

    def receive(self):
        """Reads a mail's text, and returns the reply to it, or None to hang up."""
        data, refusal = bytearray(), None
        while (line := self.rfile.readline()) not in (b".\r\n", b""):
            data += line.removeprefix(b".")
            if len(data) > SIZE_LIMIT and not refusal:
                controller = email.message_from_bytes(data)["Subject"].split(":")[0]
                refusal = controller if controller[0].isdigit() else "552 too large"
                if refusal.endswith("early"):
                    break
        if refusal:
            return refusal
        mail = email.message_from_bytes(data, policy=email.policy.default)
        return self.take(mail)

    def take(self, mail):
        if mail["Subject"].startswith("spam"):
            return "554 no thanks"
        self.server.mails.append(mail)
        return "250 queued"


def write(path, text):
    pathlib.Path(path).parent.mkdir(parents=True, exist_ok=True)
    pathlib.Path(path).write_text(text)


def log():
    return pathlib.Path("log").read_text(errors="replace")


def wait_for(condition):
    deadline = time.monotonic() + 50
    while not condition():
        assert time.monotonic() < deadline, log()[-2000:]
        time.sleep(0.05)


@contextlib.contextmanager
def shop(folder, *flags, tls=None, session=Session):
    """Starts a relay and a watcher in a new folder, and yields the list of mails that arrive."""
    os.makedirs(f"{folder}/share")
    os.makedirs(f"{folder}/approved")
    roots = os.path.abspath("relay.pem")
    os.chdir(folder)
    relay = socketserver.ThreadingTCPServer(("127.0.0.1", 0), session)
    relay.daemon_threads, relay.mails, relay.tls = True, [], tls
    threading.Thread(target=relay.serve_forever, daemon=True).start()
    options = (
        "--backups share --baselines approved --state state --tolerance 10 --settle 200ms "
        f"--relay 127.0.0.1:{relay.server_address[1]} --from cnc@shop.example --to lead@shop.example"
    )
    watcher = subprocess.Popen(
        [os.environ["PROGRAM"], *options.split(), *flags],
        stdout=subprocess.DEVNULL,
        stderr=open("log", "w"),
        env={**os.environ, "SSL_CERT_FILE": roots},
    )
    try:
        wait_for(lambda: "watching" in log())
        yield relay.mails
    finally:
        watcher.kill()
        watcher.wait()
        relay.shutdown()
        os.chdir("..")


def save(controller, backup=FLIPPED, baseline=APPROVED, name="night"):
    write(f"approved/{controller}.txt", baseline)
    write(f"share/{controller}/{name}", backup)


def tool_table(tools, sign):
    lines = (f"T{tool} L={sign * (100_000 + tool)} R=5000\n" for tool in range(tools))
    return "".join(lines) + "%END\n"
