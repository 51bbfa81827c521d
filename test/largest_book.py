#!/usr/bin/env python3
"""Runs the largest book that's allowed through the built server, and through a restart.
Then it does the same with the largest of which a second round can be started.
"""

import http.client
import json
import os
import re
import subprocess
import tempfile
import time
import uuid
from contextlib import contextmanager
from pathlib import Path

CHAPTERS = 200
CHAPTERS_PER_CALL = 25
TEXT = ("She read the letter again. " * 8_000)[:200_000]

# These add up to the whole allowance of 20,000,000 characters, and the last is as long as can be.
LENGTHS = [50_000] * 2 + [100_000] * (CHAPTERS - 3) + [200_000]
GUESS = "?" * 2_000
NOTE = "😀" * 2_000
PORT = int(os.environ["PORT"])


def wait_for(find):
    """Returns the first thing that `find` finds within a minute."""
    for _ in range(600):
        if found := find():
            return found
        time.sleep(0.1)
    raise TimeoutError(find.__name__)


def is_serving():
    try:
        connection = http.client.HTTPConnection("127.0.0.1", PORT, timeout=5)
        connection.request("GET", "/healthz")
        return connection.getresponse().status == 200
    except OSError:
        return False


@contextmanager
def server(folder):
    """Starts it with its mail going to the log, and kills it at the end."""
    settings = {**os.environ, "SMTP": "log"}
    with open(folder / "log", "a") as log:
        process = subprocess.Popen(
            [os.environ["PROGRAM"]], cwd=folder, env=settings, stdout=log, stderr=log
        )
        try:
            wait_for(is_serving)
            yield
        finally:
            process.kill()
            process.wait()


class Person:
    def __init__(self, name, folder):
        self.cookie = ""
        log = folder / "log"
        already_logged = len(log.read_text())
        details = {"name": name, "email": f"{name}@example.com", "password": "a-long-password"}
        self.call("account/join", **details, code=None)

        def mailed_code():
            return re.search(r"mail: +(\w+-\w+-\w+)\n", log.read_text()[already_logged:])

        self.call("account/join", **details, code=wait_for(mailed_code)[1])

    def call(self, export, **arguments):
        headers = {"Content-Type": "application/json", "Idempotency-Key": str(uuid.uuid4())}
        if self.cookie:
            headers["Cookie"] = self.cookie
        request = json.dumps(arguments, ensure_ascii=False).encode()
        connection = http.client.HTTPConnection("127.0.0.1", PORT, timeout=60)
        connection.request("POST", f"/_calls/{export}", request, headers)
        reply = connection.getresponse()
        body = reply.read()
        assert reply.status == 200, (export, reply.status, body[:300])
        self.cookie = reply.getheader("Set-Cookie", self.cookie).split(";")[0]
        return json.loads(body)


def write_book(author, all_lengths=LENGTHS, text=TEXT):
    book = author.call("books/add", details={"title": "Long", "blurb": ""})
    for done in range(0, CHAPTERS, CHAPTERS_PER_CALL):
        lengths = all_lengths[done : done + CHAPTERS_PER_CALL]
        writings = [{"title": "", "text": text[:length]} for length in lengths]
        author.call("chapters/add", book_id=book, writings=writings)
    author.call("books/set_complete", book_id=book, is_complete=True)
    author.call("invitations/renew", book_id=book)
    return book


def read_book(reader, book, code, fades_at=150, stops_at=CHAPTERS):
    reader.call("invitations/join", book_id=book, code=code)
    for number in range(1, stops_at + 1):
        reader.call("reading/open", book_id=book, number=number, may_move_on=True)
        interest = 5 if number < fades_at else 2
        reader.call("reading/react", book_id=book, number=number, interest=interest, guess=GUESS)


def mark_longest_note(author, reader, book):
    """The twist is in the last chapter, and the reader gives up just before it."""
    last = author.call("chapters/list", book_id=book)[-1]["heading"]["id"]
    was = author.call("twists/note", book_id=book)
    change = {"was": was, "now": {**was, "chapter_id": last}}
    author.call("twists/update", book_id=book, change=change)
    number = CHAPTERS - 1
    read_book(reader, book, author.call("invitations/current_code", book_id=book), stops_at=number)
    reader.call("quitting/give_up", book_id=book, number=number, reason="predictable", comment=NOTE)
    note = {"book_id": book, "reader_id": author.call("readers/list", book_id=book)[-1]["id"]}
    author.call("feedback/mark_note", note=note, is_right=True)


with tempfile.TemporaryDirectory() as name:
    folder = Path(name)
    with server(folder):
        ann, bo = Person("ann", folder), Person("bo", folder)
        book = write_book(ann)
        read_book(bo, book, ann.call("invitations/current_code", book_id=book))

    with server(folder):
        assert bo.call("reading/chapter_text", book_id=book, number=CHAPTERS) == TEXT
        results = ann.call("results/summary", book_id=book)
        assert (results["standings"], results["biggest_drop"]) == (["finished"], 150)
        assert len(ann.call("feedback/by_chapter", book_id=book)) == CHAPTERS

        mark_longest_note(ann, Person("ed", folder), book)

        # Half of the allowance, in characters of four bytes, is the most that a round can copy.
        kim = Person("kim", folder)
        first = write_book(kim, [50_000] * CHAPTERS, "😀" * 50_000)
        second = kim.call("rounds/start", book_id=first)
        kim.call("invitations/renew", book_id=second)
        codes = {it: kim.call("invitations/current_code", book_id=it) for it in [first, second]}
        for reader in [ann, bo]:
            read_book(reader, first, codes[first])
        for reader in [bo, Person("cy", folder), Person("di", folder)]:
            read_book(reader, second, codes[second], fades_at=160)

    with server(folder):
        assert bo.call("reading/chapter_text", book_id=second, number=CHAPTERS) == "😀" * 50_000
        [farewell] = ann.call("feedback/by_chapter", book_id=book)[-2]["farewells"]
        assert (farewell["quit"]["comment"], farewell["is_right"]) == (NOTE, True)
        assert ann.call("readers/list", book_id=book)[-1]["foresaw_after"] == CHAPTERS - 1
        assert ann.call("results/summary", book_id=book)["twist"]["foresaw"] == 1

        compared = kim.call("comparison/with_earlier", book_id=second)
        changes = [chapter["change_in_tenths"] for chapter in compared["chapters"]]
        assert changes == [0] * 149 + [30] * 10 + [0] * 41
        assert (compared["gained_most"], compared["later"]["results"]["returning"]) == (150, 1)
