#!/usr/bin/env python3
"""Runs the built server, for what a simulation can't show: real sockets, a real clock and full size.

The test runner sets PROGRAM and PORT, and starts this in an empty folder.
"""
import itertools
import os
import socket
import subprocess
import time
from contextlib import contextmanager

PORT = int(os.environ["PORT"])
DATE = time.strftime("%Y-%m-%d", time.gmtime(time.time() + 86400))
HOURS = f"{DATE} 08:00 15:00"
MAX_SUBSTITUTES = 500
MAX_OPEN_ABSENCES = 250
MAX_OPEN_FOR_CUTOFF = 200
NAMES = [f"sub-{i:03}" for i in range(MAX_SUBSTITUTES)]


def token(name):
    return f"token-0123456789-{name}"


@contextmanager
def server(data, offer_time):
    settings = {
        "OFFICE_TOKENS": f"office:{token('office')}",
        "SUB_TOKENS": ",".join(f"{name}:{token(name)}" for name in NAMES),
    }
    flags = ["--listen", f"127.0.0.1:{PORT}", "--data", data, "--offer-time", offer_time]
    process = subprocess.Popen(
        [os.environ["PROGRAM"], *flags], env=os.environ | settings, stdout=subprocess.PIPE
    )
    try:
        assert process.stdout.readline().startswith(b"listening"), "the server didn't start"
        yield process
    finally:
        process.kill()
        process.wait()


class Client:
    def __init__(self, name):
        self.socket = socket.create_connection(("127.0.0.1", PORT), timeout=60)
        self.lines = self.socket.makefile("r")
        self.notices = []
        assert self.ask(f"LOGIN {token(name)}").startswith("OK")

    def read(self):
        line = self.lines.readline()
        assert line, "the server closed the connection"
        return line.rstrip("\n")

    def send(self, request):
        self.socket.sendall(f"{request}\n".encode())

    def reply(self):
        while not (line := self.read()).startswith(("OK", "ERR")):
            self.notices.append(line)
        return line

    def ask(self, request):
        self.send(request)
        return self.reply()

    def notice(self):
        return self.notices.pop(0) if self.notices else self.read()


def ask_at_once(clerks, requests):
    """Shares the requests among these connections, and sends them all before reading any reply."""
    turns = list(zip(requests, itertools.cycle(clerks)))
    for request, clerk in turns:
        clerk.send(request)
    return [clerk.reply() for _, clerk in turns]


def book_at_once(office, substitutes, first_id):
    """Posts an absence for each of these substitutes, who then all accept together."""
    ids = range(first_id, first_id + len(substitutes))
    for id in ids:
        assert office.ask(f"POST teacher-{id} math {HOURS}") == f"OK {id}"
    for id, substitute in zip(ids, substitutes):
        assert substitute.notice().startswith(f"OFFER {id} ")
    for id, substitute in zip(ids, substitutes):
        substitute.send(f"ACCEPT {id}")
    for substitute in substitutes:
        assert substitute.reply() == "OK"


def book_everyone(office):
    """Fills the roster, and books each substitute for the day. Returns their connections."""
    for name in NAMES:
        assert office.ask(f"ENROLL {name} 1 math") == "OK"
    substitutes = [Client(name) for name in NAMES]
    book_at_once(office, substitutes[:MAX_OPEN_ABSENCES], 1)
    book_at_once(office, substitutes[MAX_OPEN_ABSENCES:], MAX_OPEN_ABSENCES + 1)
    return substitutes


def a_late_acceptance_is_refused_and_a_booking_survives_a_kill():
    with server("small", "3s"):
        office, first, second = Client("office"), Client(NAMES[0]), Client(NAMES[1])
        for name in NAMES[:2]:
            assert office.ask(f"ENROLL {name} 1 math") == "OK"
        assert office.ask(f"POST smith math {HOURS}") == "OK 1"
        assert first.notice().startswith("OFFER 1 ")
        assert second.notice().startswith("OFFER 1 ")
        assert first.ask("ACCEPT 1") == "ERR expired your time to answer ran out"
        assert second.ask("ACCEPT 1") == "OK"

    with server("small", "3s") as process:
        second = Client(NAMES[1])
        assert second.notice() == f"BOOKED 1 smith math {HOURS}"
        process.terminate()
        assert second.notice().startswith("BYE stopping")
        assert process.wait(10) == 0


def the_largest_roster_fills_the_most_absences():
    with server("large", "1h"):
        office = Client("office")
        electives = " ".join(f"{i:x}" for i in range(310))  # nearly the longest line
        for name in NAMES:
            assert office.ask(f"ENROLL {name} 1 {electives} math") == "OK"
        assert office.ask("ENROLL one-more 1 math").startswith("ERR roster_full")
        assert office.ask("ROSTER") == f"OK {MAX_SUBSTITUTES}"
        for name in NAMES:
            assert office.read() == f"{name} 1 offline {electives} math"

        *most, last = [Client(name) for name in NAMES]
        book_at_once(office, most[:MAX_OPEN_ABSENCES], 1)
        book_at_once(office, most[MAX_OPEN_ABSENCES:], MAX_OPEN_ABSENCES + 1)

        # This is the slowest case, since each absence goes through the whole roster and then waits
        # for the one person who's left.
        ids = range(MAX_SUBSTITUTES, MAX_SUBSTITUTES + MAX_OPEN_ABSENCES)
        clerks = [Client("office") for _ in range(25)]
        replies = ask_at_once(clerks, [f"POST teacher-{id} math {HOURS}" for id in ids])
        assert set(replies) == {f"OK {id}" for id in ids}
        assert office.ask(f"POST one-more math {HOURS}").startswith("ERR too_many_open")
        assert last.notice().startswith(f"OFFER {ids[0]} ")
        assert last.ask(f"ACCEPT {ids[0]}") == "OK"

        expected = {f"FILLED {i + 1} {name}" for i, name in enumerate(NAMES)}
        expected |= {f"UNFILLED {id} nobody is left" for id in ids[1:]}
        for client in [office, Client("office")]:
            endings = set()
            while len(endings) < len(expected):
                if (line := client.notice()).startswith(("FILLED", "UNFILLED")):
                    endings.add(line)
            assert endings == expected


def everyone_withdraws_while_the_most_absences_stand_by():
    with server("standby", "1h"):
        office = Client("office")
        substitutes = book_everyone(office)

        posting = f"math {HOURS} UNTIL {DATE} 07:00"
        ids = range(MAX_SUBSTITUTES + 1, MAX_SUBSTITUTES + 1 + MAX_OPEN_FOR_CUTOFF)
        for id in ids:
            assert office.ask(f"POST teacher-{id} {posting}") == f"OK {id}"
        assert office.ask(f"POST one-more {posting}").startswith("ERR too_many_open")

        for id, substitute in enumerate(substitutes, 1):
            substitute.send(f"WITHDRAW {id}")
        offered = set()
        for id, substitute in enumerate(substitutes, 1):
            assert substitute.reply() == "OK"
            assert substitute.notice().startswith(f"BOOKED {id} ")
            assert substitute.notice() == f"ENDED {id} withdrawn"
            word, next_id, *_ = substitute.notice().split()
            assert word == "OFFER" and int(next_id) != id
            offered.add(next_id)
        assert len(offered) == MAX_SUBSTITUTES

        expected = {f"STANDBY {id}" for id in ids}
        expected |= {f"WITHDRAWN {id} {name}" for id, name in enumerate(NAMES, 1)}
        while expected:
            if (line := office.notice()).startswith(("STANDBY", "WITHDRAWN")):
                expected.remove(line)


def every_booking_is_shortened_while_the_most_absences_stand_by():
    with server("hours", "1h"):
        office = Client("office")
        substitutes = book_everyone(office)
        clerks = [Client("office") for _ in range(25)]

        posting = f"math {DATE} 12:00 15:00 UNTIL {DATE} 07:00"
        posts = [f"POST other-{i} {posting}" for i in range(MAX_OPEN_FOR_CUTOFF)]
        assert all(reply.startswith("OK ") for reply in ask_at_once(clerks, posts))

        ids = range(1, MAX_SUBSTITUTES + 1)
        assert set(ask_at_once(clerks, [f"HOURS {id} 08:00 12:00" for id in ids])) == {"OK"}
        for id, substitute in zip(ids, substitutes):
            assert substitute.notice() == f"BOOKED {id} teacher-{id} math {HOURS}"
            assert substitute.notice() == f"CHANGED {id} teacher-{id} math {DATE} 08:00 12:00"

        # The afternoons that were freed are offered, and just those can't be taken back.
        holders = set()
        while len(holders) < MAX_OPEN_FOR_CUTOFF:
            words = office.notice().split()
            if words[0] == "OFFERED" and int(words[1]) not in ids:
                holders.add(words[2])
        replies = ask_at_once(clerks, [f"HOURS {id} 08:00 15:00" for id in ids])
        for name, reply in zip(NAMES, replies):
            assert reply.startswith("ERR clash" if name in holders else "OK")


def someone_who_is_booked_all_year_is_removed():
    with server("remove", "1h"):
        office, substitute = Client("office"), Client(NAMES[0])
        assert office.ask(f"ENROLL {NAMES[0]} 1 math") == "OK"

        # The latest job is posted first, so the reply's order isn't that of the ids.
        now, bookings = time.time(), []
        for days, hour in itertools.product(range(365, 0, -1), range(15, 7, -1)):
            date = time.strftime("%Y-%m-%d", time.gmtime(now + days * 86400))
            id, job = len(bookings) + 1, f"smith math {date} {hour:02}:00 {hour:02}:50"
            assert office.ask(f"POST {job}") == f"OK {id}"
            assert substitute.notice().startswith(f"OFFER {id} ")
            assert substitute.ask(f"ACCEPT {id}") == "OK"
            assert substitute.notice() == f"BOOKED {id} {job}"
            bookings.append(f"{id} {job}")

        assert office.ask(f"REMOVE {NAMES[0]}") == f"OK {len(bookings)}"
        assert [office.read() for _ in bookings] == bookings[::-1]


a_late_acceptance_is_refused_and_a_booking_survives_a_kill()
the_largest_roster_fills_the_most_absences()
everyone_withdraws_while_the_most_absences_stand_by()
every_booking_is_shortened_while_the_most_absences_stand_by()
someone_who_is_booked_all_year_is_removed()
