#!/usr/bin/env python3
"""Writes the longest tale that's allowed on the built server, kills it, and reads the tale back.

Then searches it, strikes all of it, and has one strike take back the longest unfinished story.
"""
import tempfile
from support.built import PASSWORD, Writer, find_in_log, server

LENGTH = 40
HALF = LENGTH // 2


def join(folder):
    ann, details = Writer(), dict(name="Ann", email="ann@example.com", password=PASSWORD)
    ann.call("account/join", **details)
    code = find_in_log(folder, r"Your code to join.*\n.*mail: +(\S+)\n")[1]
    ann.call("account/join", code=code, **details)
    return ann


def passage(number):
    return f"{number:02}" + "🧵" * 1998


def write_story(admin, ann, passages):
    """Each passage is reported by the next writer."""
    story = admin.call("moderation/start", title="🧵" * 80, length=LENGTH)
    ann.call("turns/claim_story", id=story)
    for number in range(1, passages + 1):
        writer, other = (ann, admin) if number % 2 else (admin, ann)
        thread = {"opens": "🧵" * 80} if number <= HALF else {"resolves": number - HALF}
        writer.call("turns/write", id=story, number=number,
                    submission={"text": passage(number), **thread})
        if number < LENGTH:
            other.call("turns/claim_story", id=story)
        other.call("reports/report", id=story, number=number, reason="spam")
    return story


def strike_all(admin, ann, story, passages):
    for number in range(1, passages + 1):
        judge = admin if number % 2 else ann
        key = judge.call("judging/list")[0]["key"]
        judge.call("judging/show_words", key=key)
        assert judge.call("judging/words", id=story, number=number)["text"] == passage(number)
        judge.call("judging/strike", key=key)


def make_moderator(admin, ann):
    ann_id = next(each["id"] for each in admin.call("people/list") if each["name"] == "Ann")
    admin.call("people/set_role", id=ann_id, role="moderator")
    ann.call("account/sign_in", email="ann@example.com", password=PASSWORD)


with tempfile.TemporaryDirectory() as folder:
    with server(folder):
        admin, ann = Writer(), join(folder)
        admin.call("account/sign_in", email="admin@example.com", password=PASSWORD)
        story = write_story(admin, ann, LENGTH)
    with server(folder):
        tale = ann.call("tales/read", id=story)
        found = ann.call("search/find", text=passage(LENGTH)[:80])
        make_moderator(admin, ann)
        strike_all(admin, ann, story, LENGTH)
        struck = ann.call("tales/read", id=story)
        not_found = ann.call("search/find", text=passage(LENGTH)[:80])
        unfinished = write_story(admin, ann, LENGTH - 1)
        admin.call("turns/hand_back", id=unfinished, number=LENGTH)
        strike_all(admin, ann, unfinished, LENGTH - 1)
        blank = ann.call("stories/progress", id=unfinished)["summary"]

assert [each["text"] for each in tale["passages"]] == [passage(n) for n in range(1, LENGTH + 1)]
ends = [(thread["opened_in"], thread["resolved_in"]) for thread in tale["threads"]]
assert ends == [(n, n + HALF) for n in range(1, HALF + 1)]
assert [each.get("text") for each in struck["passages"]] == [None] * LENGTH and not struck["threads"]
excerpt = {"number": LENGTH, "shown": {"words": passage(LENGTH)[:148] + "…"}}
assert [each["passage"] for each in found["listed"]] == [excerpt] and not_found["total"] == 0
assert (blank["written"], blank["open_threads"], blank.get("holder")) == (0, 0, None)
