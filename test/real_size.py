#!/usr/bin/env python3
"""Runs the built server on real sockets, with the largest inputs and many clients at once.

It reads the replies as any client would, and undoes their changes by README.md's recipe.
"""
import itertools
import json
import os
import socket
import string
import subprocess
import time
from concurrent.futures import ThreadPoolExecutor

PORT = int(os.environ["PORT"])
TOKEN = "0123456789abcdef0123"
MAX_PARAGRAPH, MAX_ARTICLE, MAX_SHEET = 64 << 10, 1 << 20, 256 << 10


def start():
    server = subprocess.Popen(
        [os.environ["PROGRAM"], "--listen", f"127.0.0.1:{PORT}"],
        env={**os.environ, "EDITORS": f"ann:{TOKEN}"},
        stdout=subprocess.PIPE,
    )
    assert server.stdout.readline().startswith(b"listening on ")
    return server


def talk(request):
    """Sends the whole request before it reads anything, and returns the reply's lines."""
    with socket.create_connection(("127.0.0.1", PORT), timeout=120) as connection:
        connection.sendall(request.encode())
        connection.shutdown(socket.SHUT_WR)
        return connection.makefile("rb").read().decode().split("\n")[:-1]


def correct(article, answers=None):
    """Returns the corrected article, after checking that its changes undo it."""
    request = f"COPY\n{article}-30-\n"
    if answers is None:
        *lines, last = talk(request)
    else:
        first, *lines, last = talk(f"ANSWERS\n{answers}-30-\n{request}")
        assert first.startswith("OK edition "), first
        while lines[-1].startswith("UNUSED "):
            lines.pop()

    assert last.startswith("OK edition "), last
    paragraphs = []
    for line in lines:
        word, rest = line.split(" ", 1)
        if word == "TEXT":
            paragraphs.append((json.loads(rest), []))
        elif word == "CHANGE":
            at, _, strings = rest.split(" ", 2)
            was, end = json.JSONDecoder().raw_decode(strings)
            paragraphs[-1][1].append((int(at), was.encode(), json.loads(strings[end:]).encode()))
        else:
            assert word == "QUERY", line

    restored = []
    for text, changes in paragraphs:
        text = bytearray(text.encode())
        for at, was, now in reversed(changes):
            assert text[at : at + len(now)] == now
            text[at : at + len(now)] = was
        restored.append(text.decode())

    assert "".join(restored) == article
    return "".join(text for text, _ in paragraphs)


def fill(pieces, size):
    """Joins as many pieces as fit, and pads them to exactly that many bytes."""
    taken = []
    for piece in pieces:
        if len(piece.encode()) > size:
            return "".join(taken) + " " * size
        taken.append(piece)
        size -= len(piece.encode())


def largest_article(pieces):
    count = MAX_ARTICLE // MAX_PARAGRAPH
    return "".join(fill(pieces, MAX_PARAGRAPH - 2) + "\n\n" for _ in range(count))


def distinct_words():
    return ("".join(letters) for letters in itertools.product(string.ascii_lowercase, repeat=4))


def check_largest_articles():
    some_words = list(itertools.islice(distinct_words(), 5_000))
    articles = {
        "prose": itertools.repeat('Professor Ann Ray saw 3 cats.\r\n"I saw 3," she said.  '),
        "marks": itertools.repeat("\"'"),
        "figures": itertools.repeat("1 "),
        "years": itertools.repeat("Al Ray, '27, won from '08 to '12. "),
        "respelled units": itertools.repeat("a 5 per cent "),
        "one word": itertools.repeat("a'"),
        "many people": (f"Dr. Al X{word} said. " for word in distinct_words()),
        "one surname": (f"Dr. X{word} Ray, Dr. Ray. " for word in distinct_words()),
        "one long name": itertools.chain(["Dr. "], (f"X{word} " for word in distinct_words())),
        "relatives": (f"Al X{word} said his son Y{word} won. " * 2 for word in distinct_words()),
        "long relative": (
            piece
            for _ in itertools.count()
            for piece in ["my son B" + "o" * 30_000, *[f", X{word}" for word in some_words]]
        ),
        "long surname": itertools.chain(["Al Bo X" + "o" * 60_000], itertools.repeat(", son Bo")),
        "namesakes": itertools.repeat("Ann Ray said another Ann Ray, 19, won. "),
        "queried titles": itertools.repeat("Professor Ann Church said Professor Church left. "),
        "asides": itertools.repeat('A "b" [C] *d* de '),
        "emphasis": itertools.repeat("*" * 999 + "> A "),
        "almost addresses": itertools.repeat("a+"),
        "nested quotations": itertools.repeat('He said, "a '),
        "continued lines": itertools.repeat('".\n"." '),
        "backward marks": itertools.repeat("said, ’I "),
        "half titles": itertools.repeat("Asst. Prof. Ann Ray said Prof.\nAnn Ray met Ann Friday at 7. "),
        "short paragraphs": None,
    }
    for name, pieces in articles.items():
        article = largest_article(pieces) if pieces else "It's 3 or so.\r\n\n" * (MAX_ARTICLE // 16)
        assert len(article.encode()) == MAX_ARTICLE
        began = time.monotonic()
        correct(article)
        print(f"{name}: {time.monotonic() - began:.1f} s")

    assert talk(f"COPY\n{article}\n-30-\n")[-1] == "BYE that article is too long"


def check_largest_answers():
    def largest(lines):
        return fill(itertools.chain(lines, itertools.repeat("#\n")), MAX_SHEET - 1) + "\n"

    words = list(itertools.islice(distinct_words(), 10_000))
    article = largest_article(itertools.cycle(f"x{word} 3 " for word in words))
    answers = largest(f"stet: x{word} 3 \n" for word in distinct_words())
    assert correct(article, answers) == article
    assert talk(f"ANSWERS\n{answers}\n-30-\n") == ["BYE that list of answers is too long"]

    prose = largest_article(f"Al X{word} said his son Y{word} won. " * 2 for word in distinct_words())
    cases = {
        "people": (prose, (f"person: Al X{word} = Al\n" for word in distinct_words())),
        "relatives": (prose, (f"relative: Y{word} = Z{word}\n" for word in distinct_words())),
        "long phrases": (prose, (f"not a person: x{word}{'+' * 480}\n" for word in distinct_words())),
        # The last three are the slowest that we know of, so they get just the largest paragraph.
        "near misses": (
            "+" * (MAX_PARAGRAPH - 1) + "\n",
            (f"{kind}: {'+' * 480}{kind[0]}\n" for kind in ["stet", "title", "not a person"]),
        ),
        "nested phrases": (
            "+" * (MAX_PARAGRAPH - 1) + "\n",
            (f"stet: {'+' * size}\n" for size in range(1, 495)),
        ),
        "long surname": ("son Bo " * (MAX_PARAGRAPH // 7) + "\n", ["relative: Bo =" + " Xy" * 160 + "\n"]),
    }
    for name, (article, lines) in cases.items():
        began = time.monotonic()
        correct(article, largest(lines))
        print(f"answered {name}: {time.monotonic() - began:.1f} s")


def check_many_clients():
    def submit(number):
        # Everyone has their own Ray, which another client's article mustn't know about.
        name = f"A{'n' * number} Ray"
        assert correct(f"{name} said so.\n\n{name} left.\n") == f"{name} said so.\n\nRay left.\n"

        # Nor must it get their answers.
        assert correct("Al has 3 cats.\n", "stet: 3 cats\n") == "Al has 3 cats.\n"
        assert correct("Al has 3 cats.\n") == "Al has three cats.\n"

    with ThreadPoolExecutor(50) as pool:
        list(pool.map(submit, range(2, 202)))


def save_largest_sheet():
    sheet = fill((f"spell: y{word} = x{word}\n" for word in distinct_words()), MAX_SHEET - 1) + "\n"
    assert talk(f"EDITOR {TOKEN}\nREVISE 0\n{sheet}-30-\n")[-1] == "OK edition 1"
    assert talk(f"EDITOR {TOKEN}\nREVISE 1\n{sheet}\n-30-\n")[-1] == "BYE that sheet is too long"
    return sheet


def check_longest_figure_words():
    unit = "+" * 470
    sheet = fill((f"figures before: x{word}{unit}\n" for word in distinct_words()), MAX_SHEET - 21)
    request = f"EDITOR {TOKEN}\nREVISE 1\nspell out below: 10\n{sheet}\n-30-\n"
    assert talk(request)[-1] == "OK edition 2"
    assert correct(f"up 5 xaaab{unit} or 5 xaaab\n") == f"up 5 xaaab{unit} or five xaaab\n"


def check_most_famous_people():
    rules = (f"surname only: Al X{word} = X{word}\n" for word in distinct_words())
    sheet = fill(rules, MAX_SHEET - 1) + "\n"
    assert talk(f"EDITOR {TOKEN}\nREVISE 2\n{sheet}-30-\n")[-1] == "OK edition 3"

    words = itertools.cycle(itertools.islice(distinct_words(), sheet.count("=")))
    article = largest_article(f"Dr. X{word} said so. Al X{word} left. " for word in words)
    began = time.monotonic()
    assert correct(article) == article  # Each Dr. may be someone else.
    untitled = largest_article(f"X{word} said so. Al X{word} left. " for word in words)
    assert correct(untitled) == untitled.replace("Al ", "")
    print(f"famous people: {time.monotonic() - began:.1f} s")


def main():
    server = start()
    try:
        check_largest_articles()
        check_largest_answers()
        check_many_clients()
        assert talk("COPY\nHi\n") == ["BYE the text stopped before a line with its end mark"]
        sheet = save_largest_sheet()
        server.kill()
        server.wait()

        server = start()
        assert talk("SHEET\n")[:-1] == [f"| {line}" for line in sheet.splitlines()]
        article = largest_article(itertools.repeat("xaaab "))
        assert correct(article) == article.replace("x", "y")
        check_longest_figure_words()
        check_most_famous_people()

        server.terminate()
        assert server.wait(10) == 0
    finally:
        server.kill()


main()
