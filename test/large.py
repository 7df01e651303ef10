#!/usr/bin/env python3
"""Runs the built server with the largest pattern that's allowed, and a large collection.

To time a larger one by hand, pass the number of patterns.
"""
import http.client, json, os, re, subprocess, sys, time, uuid

PATTERNS = int(sys.argv[1]) if len(sys.argv) > 1 else 50
CORRECTIONS = 100
PORT = int(os.environ["PORT"])
PASSWORD = "a-long-password"
ENGLISH = "word"  # Each sentence's English ends with this, and its phonetics with "tsa".


def request(method, path, cookie, body=None):
    connection = http.client.HTTPConnection("127.0.0.1", PORT, timeout=60)
    headers = {"Content-Type": "application/json", "Idempotency-Key": str(uuid.uuid4())}
    connection.request(method, path, body, headers | ({"Cookie": cookie} if cookie else {}))
    reply = connection.getresponse()
    text = reply.read().decode()
    assert reply.status < 300, (path, reply.status, text)
    return text, reply.getheader("Set-Cookie", "").split(";")[0]


def call(cookie, name, /, **arguments):
    text, _ = request("POST", "/_calls/" + name, cookie, json.dumps(arguments, ensure_ascii=False).encode())
    return json.loads(text or "null")


def timed(cookie, name, /, **arguments):
    start = time.monotonic()
    result = call(cookie, name, **arguments)
    print(f"{name}: {(time.monotonic() - start) * 1000:.0f} ms")
    return result


def sign_in(email):
    details = json.dumps({"email": email, "password": PASSWORD})
    return request("POST", "/_calls/account/sign_in", None, details)[1]


def eventually(attempt):
    for _ in range(300):
        try:
            return attempt()
        except (OSError, IndexError):
            time.sleep(0.1)
    return attempt()


def invite_elder(coordinator):
    call(coordinator, "people/invite", name="Edna", email="edna@example.com", role="elder")
    code = eventually(lambda: re.findall(r"/reset#([\w-]+)", open("server.log").read())[0])
    call(None, "reset/set_password", code=code, password=PASSWORD)
    return sign_in("edna@example.com")


def spelling(number, length, blanks=""):
    """Its lines are `length` characters long, and differ from those of any other number."""
    letters = "".join(chr(0x13A0 + int(digit)) for digit in f"{number:04}")
    line = (blanks + letters).ljust(length, "Ꮳ")
    phonetics, english = (line[:length - len(end)] + end if blanks else line for end in ["tsa", ENGLISH])
    return {"syllabary": line, "phonetics": phonetics, "english": english}


def wording(number, frame_length, word_length):
    words = [{"id": n, "spelling": spelling(n, word_length)} for n in range(12)]
    frame = spelling(number, frame_length, "[1] [2] ")
    return {"topic": f"Topic {number % 20}", "frame": frame, "first_words": words, "second_words": words}


def add_approved(elder, new_wording, audience):
    pattern_id = call(elder, "patterns/add", wording=new_wording)
    version = call(elder, "review/sheet", id=pattern_id)["version"]
    call(elder, "approvals/approve_pattern", seen=version, audience=audience)
    return pattern_id


def entries_of(sheet):
    return [{"sentence": line["sentence"], "status": line["status"]} for line in sheet["lines"]]


def time_to_find(search, expected):
    """Gives a visitor's best of several tries, so that a busy machine doesn't count."""
    times = []
    for _ in range(7):
        start = time.monotonic()
        assert call(None, "collection/browse", topic="", search=search, page=1)["found"] == expected
        times.append(time.monotonic() - start)
    print(f"{len(search.split())} words, {search[:6]!r}: {min(times) * 1000:.0f} ms")
    return min(times)


def check_searches(public):
    """Anyone can search, so a long search mustn't cost much more than one of its words does."""
    in_syllabary, in_phonetics, in_english = ["Ꮳ"], ["-", "t-s", "A"], list(ENGLISH)
    for words in [in_syllabary, in_phonetics, in_english, in_syllabary + in_phonetics + in_english]:
        shortest = " ".join(words[:1] + words[-1:])
        assert time_to_find(" ".join(words * 60), public) < 3 * time_to_find(shortest, public)


def refusal(cookie, name, /, **arguments):
    try:
        timed(cookie, name, **arguments)
    except AssertionError as error:
        return error.args[0][2]
    raise AssertionError(f"{name} was accepted")


def check_pairs(elder):
    """Unticks pairs of the largest pattern, and then sends nearly as much as a request can hold."""
    saved = wording(PATTERNS + 2, 160, 60)
    pattern_id = add_approved(elder, saved, "everyone")
    ticked = [{"first": first, "second": second} for first in range(12) for second in range(12) if first != second]
    strays = [{"first": 12 + n, "second": n} for n in range(50_000)]
    edited = timed(elder, "patterns/update", id=pattern_id, change={"was": saved, "now": saved | {"pairs": strays + ticked}})
    assert edited["pairs"] == ticked
    version = timed(elder, "review/sheet", id=pattern_id)["version"]
    assert version["tally"]["for_public"] == len(version["statuses"]) == 132
    call(elder, "patterns/delete", seen=version)

    many = [{"id": n, "spelling": spelling(n, 4)} for n in range(5_000)]
    too_long = saved | {"first_words": many, "second_words": many, "pairs": strays[:20_000]}
    assert "Keep each list to 12 words" in refusal(elder, "patterns/add", wording=too_long)


def check_corrections(elder):
    """Corrects every word and the line of the largest pattern many times, with all of it decided."""
    saved = wording(PATTERNS + 3, 160, 60)
    pattern_id = add_approved(elder, saved, "everyone")
    entries = entries_of(call(elder, "review/sheet", id=pattern_id))
    call(elder, "approvals/approve", pattern_id=pattern_id, seen=entries[:72], audience="classroom")
    call(elder, "rejections/reject", sentences=[it["sentence"] for it in entries[72:]], reason="")
    for count in range(1, CORRECTIONS + 1):
        words = [{"id": n, "spelling": spelling(12 * count + n, 60)} for n in range(12)]
        edited = wording(5000 + count, 160, 60) | {"topic": saved["topic"], "first_words": words, "second_words": words}
        send = timed if count == CORRECTIONS else call
        saved = send(elder, "patterns/update", id=pattern_id, change={"was": saved, "now": edited})

    version = timed(elder, "review/sheet", id=pattern_id)["version"]
    timed(elder, "approvals/approve_pattern", seen=version, audience="everyone")
    sheet = call(elder, "review/sheet", id=pattern_id)
    assert sheet["version"]["tally"] == {"waiting": 72, "for_class": 72, "for_public": 0, "rejected": 0}
    timed(elder, "approvals/approve", pattern_id=pattern_id, seen=entries_of(sheet), audience="everyone")
    version = call(elder, "review/sheet", id=pattern_id)["version"]
    assert version["tally"]["for_public"] == 144
    call(elder, "patterns/delete", seen=version)


def check_rename(coordinator, elder):
    """Merges every topic into one, approves it all again, and renames that."""
    for topic in call(elder, "patterns/topics"):
        call(elder, "topics/rename", seen=call(elder, "topics/plan", **{"from": topic, "to": "All"}))
    for listed in call(elder, "patterns/list"):
        version = call(elder, "review/sheet", id=listed["id"])["version"]
        call(elder, "approvals/approve_pattern", seen=version, audience="everyone")

    plan = timed(coordinator, "topics/plan", **{"from": "All", "to": "Ꮳ" * 40})
    assert (len(plan["moving"]), plan["approved"]) == (PATTERNS + 1, PATTERNS * 144)
    timed(coordinator, "topics/rename", seen=plan)
    assert call(elder, "patterns/topics") == ["Ꮳ" * 40]
    assert call(elder, "collection/browse", topic="", search="", page=1)["total"] == 0


def check():
    coordinator = eventually(lambda: sign_in("admin@example.com"))
    elder = invite_elder(coordinator)
    for number in range(PATTERNS):
        add_approved(elder, wording(number, 16, 6), "everyone" if number % 2 else "classroom")

    everything = {"topic": "", "search": "", "page": 1}
    assert timed(elder, "collection/browse", **everything)["total"] == PATTERNS * 144
    assert timed(None, "collection/browse", **everything)["total"] == PATTERNS // 2 * 144
    assert timed(elder, "collection/browse", **everything | {"search": "e " * 60})["found"] == 0
    assert len(timed(elder, "practice/deck", topic="", seed="a")["cards"]) == 10
    assert len(timed(elder, "patterns/list")) == PATTERNS

    check_searches(PATTERNS // 2 * 144)

    # The server draws the first screen itself. The even topics are for class, and a visitor has none.
    request("GET", "/", elder)
    first_screen, _ = request("GET", "/", None)
    assert "Topic 1" in first_screen and "Topic 0" not in first_screen

    largest = add_approved(elder, wording(PATTERNS, 160, 60), "everyone")
    entries = entries_of(call(elder, "review/sheet", id=largest))
    timed(elder, "approvals/approve", pattern_id=largest, seen=entries, audience="classroom")
    timed(elder, "rejections/reject", sentences=[it["sentence"] for it in entries], reason="Ꮳ" * 500)
    assert len(call(elder, "rejections/list")) == 144
    assert len(timed(elder, "rejections/texts")) == 144
    check_pairs(elder)
    check_corrections(elder)

    # The rules look at each approval that goes, unless it's an elder who deletes its pattern.
    deleted = add_approved(elder, wording(PATTERNS + 1, 160, 60), "everyone")
    timed(coordinator, "patterns/delete", seen=call(elder, "review/sheet", id=deleted)["version"])
    assert call(elder, "collection/browse", **everything)["total"] == PATTERNS * 144
    check_rename(coordinator, elder)


settings = {"ADMIN_EMAIL": "admin@example.com", "ADMIN_PASSWORD": PASSWORD, "SMTP": "log"}
with open("server.log", "w") as log:
    server = subprocess.Popen([os.environ["PROGRAM"]], env=os.environ | settings, stdout=log, stderr=log)
    try:
        check()
    finally:
        server.terminate()
        server.wait()
