#!/usr/bin/env python3
"""Runs the built program, $PROGRAM, against a small SMTP relay on the loopback address."""
import base64
import email
import email.policy
import os
import socketserver
import ssl
import subprocess
import threading

import strace

LOG = """\
2020-01-05T08:00:00Z tromsø/7 lost-checks raised
2020-01-05T08:05:00Z tromsø/7 lost-checks cleared
"""
ALARM = "ALARM tromsø/7: lost-checks (priority 3)"
RESET = "RESET tromsø/7: all defects clear"


class Session(socketserver.StreamRequestHandler):
    timeout = 30

    def reply(self, text):
        self.connection.sendall(text.encode() + b"\r\n")

    def handle(self):
        relay = self.server
        self.reply("220 ready")
        while line := self.rfile.readline().decode().strip():
            relay.commands.append(line)
            verb = line.split()[0]
            if verb == "EHLO":
                self.reply("250-hello\r\n" + ("250-STARTTLS\r\n" if relay.tls else "") + "250 AUTH PLAIN")
            elif verb == "STARTTLS":
                self.reply("220 go ahead")
                try:
                    self.connection = relay.tls.wrap_socket(self.connection, server_side=True)
                except OSError:
                    return  # The program didn't trust the certificate.
                self.rfile = self.connection.makefile("rb")
            elif verb == "AUTH":
                is_right = base64.b64decode(line.split()[2]) == b"\0ann\0secret"
                self.reply("235 welcome" if is_right else "535 wrong password")
            elif verb == "DATA":
                self.reply("354 go ahead")
                data = b"".join(iter(self.rfile.readline, b".\r\n"))
                relay.mails.append(data)
                if relay.final_reply is None:
                    return
                self.reply(relay.final_reply)
            elif verb == "QUIT":
                return
            else:
                self.reply("250 ok")


def run(*options, tls=None, final_reply="250 queued", log=LOG, output=subprocess.PIPE, under=(), **settings):
    """Returns how the program ended, and the relay with what it received."""
    with socketserver.TCPServer(("127.0.0.1", 0), Session) as relay:
        relay.tls, relay.final_reply, relay.commands, relay.mails = tls, final_reply, [], []
        threading.Thread(target=relay.serve_forever, args=[0.01], daemon=True).start()
        result = subprocess.run(
            [*under, os.environ["PROGRAM"], "-", "--from", "cfm@example.net", "--to", "ops@example.net", *options],
            env={**os.environ, "SMTP": f"localhost:{relay.server_address[1]}", **settings},
            input=log, stdout=output, stderr=subprocess.PIPE, encoding="utf-8", timeout=120,
        )
        relay.shutdown()
    print(options, result.returncode, result.stderr)
    return result, relay


def parse(mail):
    return email.message_from_bytes(mail, policy=email.policy.default)


def subjects(relay):
    return [parse(mail)["Subject"] for mail in relay.mails]


def make_tls():
    subprocess.run(
        "openssl req -x509 -newkey ec -pkeyopt ec_paramgen_curve:P-256 -nodes -days 2 -subj /CN=localhost"
        " -addext subjectAltName=DNS:localhost -keyout key.pem -out cert.pem".split(),
        check=True, capture_output=True,
    )
    context = ssl.SSLContext(ssl.PROTOCOL_TLS_SERVER)
    context.load_cert_chain("cert.pem", "key.pem")
    return context


result, relay = run("--no-tls")
assert result.returncode == 0 and subjects(relay) == [ALARM, RESET]
assert relay.commands.count("MAIL FROM:<cfm@example.net>") == 2
assert relay.commands.count("RCPT TO:<ops@example.net>") == 2
assert "Raised:   2020-01-05T08:00:00.000Z" in parse(relay.mails[0]).get_content()

# The reset is held back if its alarm is refused, or isn't confirmed.
result, relay = run("--no-tls", final_reply="554 looks like spam")
assert result.returncode == 3 and subjects(relay) == [ALARM]
assert "mail 1 of 2 wasn't sent" in result.stderr and "looks like spam" in result.stderr
result, relay = run("--no-tls", final_reply=None)
assert result.returncode == 3 and subjects(relay) == [ALARM]
assert "mail 1 of 2 may not have been sent" in result.stderr

# A pipe that nobody reads, as after `| head`, doesn't stop the mail.
reader, writer = os.pipe()
os.close(reader)
result, relay = run("--no-tls", output=writer)
assert result.returncode == 4 and subjects(relay) == [ALARM, RESET]

# Without --no-tls, mail goes only to a relay that has a certificate that we trust.
tls = make_tls()
result, relay = run()
assert result.returncode == 3 and relay.mails == [] and "doesn't offer STARTTLS" in result.stderr
result, relay = run(tls=tls)
assert result.returncode == 3 and relay.mails == [] and "isn't trusted" in result.stderr
result, relay = run("--login", tls=tls, SSL_CERT_FILE="cert.pem", SMTP_LOGIN="ann:secret@localhost")
assert result.returncode == 0 and subjects(relay) == [ALARM, RESET]
result, relay = run("--login", tls=tls, SSL_CERT_FILE="cert.pem", SMTP_LOGIN="ann:guess@localhost")
assert result.returncode == 3 and relay.mails == [] and "535" in result.stderr

# A sync that fails after a mail has gone is reported in one message. failing_sync.py has the others.
# strace counts each thread's syncs apart, so there have to be enough mails for one to reach its fourth.
if strace.can_run():
    faults = "".join(LOG.replace("/7", f"/{point}") for point in range(100))
    result, relay = run("--no-tls", "--state", "full.state", log=faults, under=strace.failing_syncs(4))
    assert result.returncode == 2 and result.stderr.count("\n") == 1
    assert result.stderr.startswith(f"cfm-mailer: mail {len(relay.mails)} of 200 was sent, but couldn't be")

# Ten thousand points wait in a state file after a refusal, and then go once each, in order.
many = "".join(f"2020-01-05T08:00:00Z mep-{point:05} lost-checks raised\n" for point in range(10_000))
alarms = [f"ALARM mep-{point:05}: lost-checks (priority 3)" for point in range(10_000)]
result, relay = run("--no-tls", "--state", "cfm.state", log=many, final_reply="451 not now")
assert result.returncode == 3 and "run again" in result.stderr and "--skip" not in result.stderr
result, relay = run("--no-tls", "--state", "cfm.state", log="")
assert result.returncode == 0
assert [email.message_from_bytes(mail)["Subject"] for mail in relay.mails] == alarms  # parse is too slow
result, relay = run("--no-tls", "--state", "cfm.state", log=many)
assert result.returncode == 0 and relay.mails == [] and "passed over 10000 lines" in result.stderr
