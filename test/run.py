#!/usr/bin/env python3
"""Runs the built server on real sockets, with its largest and slowest requests and many clients."""
import json
import os
import socket
import subprocess
import time
from concurrent.futures import ThreadPoolExecutor
from contextlib import contextmanager

PORT = int(os.environ["PORT"])
LETTERS = "कखगघचछजझटठडढणतथदधपफबभमयरलवशषहळ"


def command(style):
    with open("style.json", "w", encoding="utf-8") as file:
        file.write(style if isinstance(style, str) else json.dumps(style, ensure_ascii=False))
    return [os.environ["PROGRAM"], "--listen", f"127.0.0.1:{PORT}", "--style", "style.json"]


@contextmanager
def serving(style):
    server = subprocess.Popen(command(style), stdout=subprocess.PIPE)
    try:
        assert timed("starting", server.stdout.readline).startswith(b"listening on")
        yield
        server.terminate()
        assert server.wait(10) == 0
    finally:
        server.kill()


def ask(headline, padded_to=0, **fields):
    request = {"id": "a", "headline": headline, "display": "led", **fields}
    datagram = json.dumps(request, ensure_ascii=False, separators=(",", ":")).encode()
    with socket.socket(socket.AF_INET, socket.SOCK_DGRAM) as client:
        client.settimeout(30)
        client.sendto(datagram.ljust(padded_to), ("127.0.0.1", PORT))
        return json.loads(client.recv(65535))


def timed(name, run):
    start = time.monotonic()
    result = run()
    print(f"{name}: {time.monotonic() - start:.3f} s")
    return result


# Each of these words is wide, and its short form is narrow but has more bytes. So few versions of
# the headline beat one another, and the search has the most to remember.
WIDE = [LETTERS[i % 30] + LETTERS[i // 30] + "W" * (1 + i * 7 % 41) for i in range(100)]
STYLE = {
    "displays": {"led": {"space": 1, "hyphen": 1, "glyphs": {"W": 10, ".": 0}, "other": 1}},
    "abbreviations": {word: word[:2] + "." * (2 * word.count("W")) for word in WIDE},
}


def slowest():
    headline = " ".join(WIDE)
    size = len(headline.encode())
    reply = ask(headline, 16384, optional=WIDE, max_bytes=size + 900, max_width=12000)
    assert reply["status"] == "fitted" and reply["changes"], reply
    reply = ask(headline, 16384, optional=WIDE, max_bytes=size // 2, max_width=9000)
    assert reply["status"] == "fitted" and reply["bytes"] <= size // 2, reply


def slowest_cuts():
    # No short form saves a byte, so only the longest cut will do, and every other is tried first.
    headline = " ".join(WIDE)
    half = " ".join(WIDE[:50])
    limits = {"may_cut": True, "max_width": 99999}
    least = len(f"{half} …".encode())
    reply = ask(headline, 16384, max_bytes=least, **limits)
    assert reply["lines"] == [f"{half} …"], reply
    assert reply["changes"] == [
        {"kind": "cut", "word": 50, "original": " ".join(WIDE[50:]), "replacement": "…"}], reply
    assert ask(headline, 16384, max_bytes=least - 1, **limits)["least_bytes"] == least


def longest_cut():
    word = "क्षी" * 1350
    reply = ask(f"आज {word}", may_cut=True, max_bytes=10, max_width=5)
    assert reply["lines"] == ["आज …"] and reply["changes"][0]["original"] == word, reply


def most_barred_cuts():
    # Each cut has to look past the invisible words, at the same long number.
    headline = "1" * 15000 + " \u200b" * 98 + " y"
    reply = ask(headline, may_cut=True, max_bytes=9, max_width=99999)
    assert reply["least_bytes"] == len(headline.encode()), reply


def most_strokes():
    headline = "परवानगी नक" + "\u093e" * 2700 + "\u0947" * 2700
    reply = ask(headline, may_cut=True, max_bytes=99, max_width=99999)
    assert reply["least_bytes"] == len(headline.encode()), reply


def most_endings():
    reply = ask("आज " + "नां" * 1800 + "नाही", may_cut=True, max_bytes=10, max_width=99999)
    assert reply["lines"] == ["आज …"], reply


def longest_clause():
    clause = WIDE[:99]
    reply = ask(" ".join(clause + ["म्हणाले"]), 16384, optional=clause, max_bytes=9999, max_width=9000)
    assert reply["status"] == "fitted" and reply["protected"] == clause, reply
    assert {change["kind"] for change in reply["changes"]} == {"abbreviated"}, reply


def longest_number():
    reply = ask("1:" * 8000 + "1 y", optional=["y"], max_bytes=16001, max_width=16001)
    assert reply["status"] == "fitted" and reply["protected"] == [], reply


def longest_word():
    word = "क्षी" * 1350
    reply = ask(word, 16384, max_bytes=99999, max_width=5, max_lines=9999)
    assert reply["lines"] == ["क्षी-"] * 1349 + ["क्षी"], reply


def longest_syllable():
    syllable = "क्" * 2700 + "क"
    assert ask(syllable, max_bytes=99999, max_width=5401)["lines"] == [syllable]
    assert ask(syllable, max_bytes=99999, max_width=5400, max_lines=9)["reason"] == "too_wide"


def most_marks():
    reply = ask("x " * 100, essential=["x"] * 4000, optional=["x"], max_bytes=9, max_width=999)
    assert reply["reason"] == "too_long" and reply["protected"] == ["x"], reply


def most_runs():
    word = "x1" * 2000
    for marks in [["x"] * 2000, ["x1" * 1000] * 4]:
        reply = ask(f"{word} y", essential=marks, optional=[word], max_bytes=9, max_width=9999)
        assert reply["reason"] == "too_long" and reply["protected"] == [word], reply


def largest_datagram():
    assert ask("आज", 65507, max_bytes=9, max_width=9)["status"] == "refused"


def ordinary(client):
    for i in range(100):
        name = f"{client}.{i}"
        reply = ask(f"शाळा आज बंद नाहीत {name}", id=name, optional=["नाहीत", "आज"],
                    max_bytes=39 + len(name), max_width=99)
        assert reply["id"] == name and reply["lines"] == [f"शाळा बंद नाहीत {name}"], reply


# A house style of the size that has to start in a second, and answer in a few milliseconds.
NAMES = [LETTERS[i % 30] + LETTERS[i // 30 % 30] + LETTERS[i // 900] for i in range(1000)]
ENDINGS = [name + "पाशी" for name in NAMES[:100]]
STEM_STYLE = {
    "displays": STYLE["displays"],
    "endings": ENDINGS,
    "stems": {
        f"राज्य विकास {name}मंडळा": {"short": name, "swap": {ENDINGS[0]: "कडे"}, "never": ENDINGS[1:9]}
        for name in NAMES
    },
    "essential_stems": [f"{name} संशयिता" for name in NAMES[:100]],
}


def ordinary_with_stems():
    for i, name in enumerate(NAMES[:100]):
        suspect = f"{name} संशयिता{ENDINGS[i]}ही"
        fitted = f"{name}कडेच {suspect} चौकशी"
        reply = ask(f"राज्य विकास {name}मंडळा{ENDINGS[0]}च {suspect} आज चौकशी",
                    optional=[suspect, "आज"], max_bytes=len(fitted.encode()), max_width=999)
        assert reply["lines"] == [fitted] and reply["protected"] == [suspect], reply


def most_stems():
    headline = " ".join(f"राज्य विकास {name}मंडळा{ENDINGS[99]}{'!' * 400}" for name in NAMES[:33])
    fitted = " ".join(f"{name}{ENDINGS[99]}{'!' * 400}" for name in NAMES[:33])
    reply = ask(headline, 16384, max_bytes=len(fitted.encode()), max_width=99999)
    assert reply["lines"] == [fitted], reply


def most_runs_with_stems():
    word = "x1" * 4000 + f"{NAMES[99]},संशयिता{ENDINGS[99]}"
    reply = ask(f"{word} y", optional=[word], max_bytes=9, max_width=9999)
    assert reply["reason"] == "too_long" and reply["protected"] == [word], reply


def check_refused(style, named):
    broken = subprocess.run(command(style), capture_output=True, timeout=30)
    assert broken.returncode == 2 and named.encode() in broken.stderr, broken


def with_glyph_width(width):
    return {"displays": {"led": {"space": 1, "hyphen": 1, "glyphs": {"क": width}}}}


for fields, named in [
    (with_glyph_width(65536), "65535"),
    (with_glyph_width(-1), "65535"),
    ({"abbreviations": {"डॉक्टर": "डॉ.", "ड\u093e\u0945क्टर": "डॉ."}}, "is listed twice"),
    ({"essential": [""]}, "essential[0] is blank"),
    ({"endings": ["ात"]}, "ात"),
    ({"endings": ["च्या वर"]}, "च्या वर"),
    ({"endings": ["वत्"]}, "वत्, ends with a virama"),
    ({"endings": ["त"], "stems": {"पक्षा": {"short": "प.", "swap": {"त": "वत्"}}}}, "वत्, which ends"),
    ({"stems": {"परिषद्": {"short": "प."}}}, "परिषद्"),
    ({"stems": {"महानगरपालिके": {"short": "मन्"}}}, "महानगरपालिके"),
    ({"stems": {"रुपयां": {"short": "रु.", "never": ["समोर"]}}}, "रुपयां has समोर"),
]:
    check_refused({**STYLE, **fields}, named)

ENTRY = '"महाराष्ट्र नवनिर्माण सेने":{"short":"मनसे"}'
check_refused('{"displays":{},"stems":{%s,%s}}' % (ENTRY, ENTRY), "महाराष्ट्र नवनिर्माण सेने")
check_refused("{}", "displays")

without_file = command(STYLE)
os.remove("style.json")
missing = subprocess.run(without_file, capture_output=True, timeout=30)
assert missing.returncode == 2 and b"style.json" in missing.stderr, missing

with serving(with_glyph_width(65535)):
    assert ask("क", max_bytes=3, max_width=65535)["widths"] == [65535]

with serving(STYLE):
    for check in [longest_clause, longest_number, longest_word, longest_syllable, most_marks,
                  most_runs, largest_datagram, slowest, slowest_cuts, longest_cut,
                  most_barred_cuts, most_strokes, most_endings]:
        timed(check.__name__, check)

    with ThreadPoolExecutor(21) as pool:
        slow = pool.submit(slowest)
        timed("2,000 requests beside the slowest", lambda: list(pool.map(ordinary, range(20))))
        slow.result()

with serving(STEM_STYLE):
    timed("100 ordinary requests with stems", ordinary_with_stems)
    for check in [most_stems, most_runs_with_stems]:
        timed(check.__name__, check)
