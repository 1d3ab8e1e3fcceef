#!/usr/bin/env python3
"""Disables an admin who has sent more invitations than one change removes."""
import tempfile, urllib.error
from concurrent.futures import ThreadPoolExecutor
from support.built import PASSWORD, Writer, find_in_log, server

REMOVED_AT_ONCE = 10_000


def signed_in(name):
    writer = Writer()
    writer.call("account/sign_in", email=f"{name}@example.com", password=PASSWORD)
    return writer


def invite(staff, name):
    staff.call("people/invite", name=name, email=f"{name}@example.com", role="admin")


def accept(folder, name):
    """Returns the refusal, if there is one."""
    code = find_in_log(folder, rf'to "{name}@example.com".*\n.*/reset#(\w+)')[1]
    try:
        Writer().call("reset/set_password", code=code, password=PASSWORD)
    except urllib.error.HTTPError as refusal:
        return refusal.read().decode()


def invited(staff):
    return [each["name"] for each in staff.call("people/list") if each["is_invited"]]


with tempfile.TemporaryDirectory() as folder, server(folder):
    admin = signed_in("admin")
    invite(admin, "mo")
    assert accept(folder, "mo") is None
    mo, mo_id = signed_in("mo"), admin.call("people/list")[1]["id"]
    with ThreadPoolExecutor(8) as pool:
        list(pool.map(lambda number: invite(mo, f"guest{number}"), range(REMOVED_AT_ONCE)))
    invite(mo, "last")
    find_in_log(folder, "last@example.com")

    for is_disabled in [True, False]:
        admin.call("people/set_disabled", id=mo_id, is_disabled=is_disabled)
        assert "That invitation has been withdrawn." in accept(folder, "last")
        assert invited(admin) == ["last"]
    admin.call("people/set_disabled", id=mo_id, is_disabled=True)
    assert invited(admin) == []
