#!/usr/bin/env python3
"""Fills a household to every limit on the built server, and does all its errands, in one run
and from the list."""
import json, os, re, subprocess, time, urllib.error, urllib.request, uuid

URL = os.environ["URL"]
cookie = ""


def call(path, **arguments):
    global cookie
    headers = {"content-type": "application/json", "origin": URL, "cookie": cookie,
               "idempotency-key": str(uuid.uuid4())}
    body = json.dumps(arguments, ensure_ascii=False, separators=(",", ":")).encode()
    try:
        reply = urllib.request.urlopen(urllib.request.Request(f"{URL}/_calls/{path}", body, headers))
    except urllib.error.HTTPError as error:
        raise RuntimeError(f"{path} got {error.code}: {error.read().decode()}") from None
    cookie = reply.headers.get("set-cookie", cookie).split(";")[0]
    return json.loads(reply.read() or "null")


def expect_refusal(words, path, **arguments):
    try:
        call(path, **arguments)
    except RuntimeError as error:
        assert words in str(error), error
    else:
        raise AssertionError(f"{path} wasn't refused")


def wait_for(attempt):
    for _ in range(300):
        try:
            if result := attempt():
                return result
        except OSError:
            pass
        time.sleep(0.1)
    raise TimeoutError(open("server.log").read())


def join(name):
    account = dict(name=name, email=f"{name.lower()}@example.com", password="a-long-password")
    start = len(open("server.log").read())
    call("account/join", **account)
    code = wait_for(lambda: re.search(r"mail: +(\w+-\w+-\w+)\n", open("server.log").read()[start:]))
    call("account/join", code=code[1], **account)


def zone_far_from_midnight():
    """What's turned down would come back if the date changed during the test."""
    return "America/Los_Angeles" if time.gmtime().tm_hour >= 12 else "Asia/Tokyo"


def fill_household(letter):
    long_name = "A" * 1_900_000
    call("households/start", name="Elm Street", device_zone=long_name)
    expect_refusal("Choose a time zone", "households/set_time_zone",
                   change=dict(was="UTC", now=long_name))
    call("households/set_time_zone", change=dict(was="UTC", now=zone_far_from_midnight()))
    for _ in range(20):
        call("invitations/create", guest_name="Bo")
    expect_refusal("20 unused", "invitations/create", guest_name="Bo")

    for opens, closes in [("17:00", "10:00"), ("10:00", "10:00"), ("10:00", "24:01"), ("9:00", long_name)]:
        hours = dict(monday=dict(opens=opens, closes=closes))
        expect_refusal("got 400", "places/add", details=dict(name="Library", hours=hours))

    days = "monday tuesday wednesday thursday friday saturday sunday".split()
    hours = {day: dict(opens="00:00", closes="24:00") for day in days}
    place_ids = [call("places/add", details=dict(name=f"Place {n:02}", hours=hours)) for n in range(50)]
    expect_refusal("50 places", "places/add", details={"name": "One too many"})

    errand = dict(title=letter * 80, note=letter * 300, due="2027-03-01", ready_from="2020-01-01",
                  repeat="every_two_weeks", days_before=30, place_ids=place_ids)
    expect_refusal("0 to 30", "errands/add", details={**errand, "days_before": 31})
    expect_refusal("only once", "errands/add",
                   details={**errand, "place_ids": flood_of(place_ids[0])})
    for _ in range(500):
        call("errands/add", details=errand)
    expect_refusal("500 errands", "errands/add", details=errand)
    return place_ids


def flood_of(item):
    """As many copies as fit in one request."""
    return [item] * (1_900_000 // (len(json.dumps(item, separators=(",", ":"))) + 1))


def send_long_lists(errand):
    """The server has to refuse each for what it says, and not run out of memory."""
    stub = dict(id=errand["id"], details=dict(title="a", due="2027-03-01", place_ids=[""]))
    expect_refusal("has changed", "runs/claim_errands", seen=flood_of(stub))
    expect_refusal("any of your stops", "runs/claim_errands", seen=flood_of(errand))

    place_id = errand["details"]["place_ids"][0]
    details = {**errand["details"], "place_ids": flood_of(place_id)}
    expect_refusal("has changed", "errands/delete", seen={**errand, "details": details})

    call("runs/set_stop", place_id=place_id, is_planned=True)
    tally = call("outings/list")[0]["tally"]
    for ids in ["done_ids", "undone_ids"]:
        expect_refusal("has changed", "outings/finish", seen={**tally, ids: flood_of(errand["id"])})

    household = call("households/mine")
    household["people"] = flood_of(household["people"][0])
    for path in ["households/leave", "households/close"]:
        expect_refusal("has changed", path, seen=household)


def turn_down(place_ids):
    for place_id in place_ids:
        assert call("plan/mine")["extra_stop"]["place"]["id"] == place_id
        call("not_today/turn_down", place_id=place_id)
    plan = call("plan/mine")
    assert not plan.get("extra_stop") and plan["obstacles"] == dict(closed=False, turned_down=True)
    call("not_today/start_over")


def run(place_ids, errands):
    for place_id in place_ids:
        call("runs/set_stop", place_id=place_id, is_planned=True)
    call("runs/claim_errands", seen=errands)
    call("runs/move_stop", place_id=place_ids[0])
    assert len(call("plan/mine")["stops"][0]["errands"]) == 500
    for errand in errands:
        call("runs/set_done", errand_id=errand["id"], is_done=True)
    call("outings/finish", seen=call("outings/list")[0]["tally"])


def rename_places():
    def renaming(place, name):
        return dict(id=place["id"], change=dict(was=place["details"], now={**place["details"], "name": name}))

    for n, place in enumerate(call("places/list")):
        call("places/update", **renaming(place, f"{'🛒' * 35} {n:02}"))
    spaced = f"{'🛒' * 35}\u00a0\u200b 49"
    expect_refusal("already on the list", "places/update", **renaming(call("places/list")[0], spaced))


def remove_someone():
    """The household has all the invitations that it can when Dee is removed."""
    global cookie
    for invitation in call("invitations/list")[:2]:
        call("invitations/withdraw", id=invitation["id"])
    used, spare = [call("invitations/create", guest_name="Dee") for _ in range(2)]
    ann, cookie = cookie, ""
    join("Dee")
    call("invitations/accept", code=used)
    dee, cookie = cookie, ann
    call("invitations/create", guest_name="Eve")
    assert len(call("invitations/list")) == 20
    call("households/remove_person", person_id=call("households/mine")["people"][1]["id"])
    assert call("invitations/list") == []
    cookie = dee
    expect_refusal("expired or been used", "invitations/accept", code=spare)
    cookie = ann


def mark_all_done():
    versions = [dict(id=it["errand"]["id"], revision=it["revision"]) for it in call("errands/list")]
    expect_refusal("done or deleted", "errands/mark_done", seen=dict(id="A" * 1_900_000, revision=0))
    expect_refusal("has changed", "errands/mark_done", seen={**versions[0], "revision": 2**53 - 1})
    next_due = {version["id"]: call("errands/mark_done", seen=version) for version in versions}
    assert next_due == {it["errand"]["id"]: it["errand"]["details"]["due"] for it in call("errands/list")}
    assert len(next_due) == 500
    expect_refusal("has changed", "errands/mark_done", seen=versions[0])


log = open("server.log", "w")
server = subprocess.Popen([os.environ["PROGRAM"]], stdout=log, stderr=log,
                          env={**os.environ, "SMTP": "log", "STET_MEMORY": "128M",
                               "FOUNDERS": "bo@example.com, Ann@Example.com"})
try:
    wait_for(lambda: urllib.request.urlopen(f"{URL}/healthz"))
    join("Ann")
    place_ids = fill_household("🛒")
    errands = [listed["errand"] for listed in call("plan/mine")["extra_stop"]["errands"]]
    turn_down(place_ids)
    send_long_lists(errands[0])
    run(place_ids, errands)
    history = call("history/recent")
    assert len(history["errands"]) == 500 and not history["has_more"]

    run(place_ids[:1], [call("errands/list")[0]["errand"]])
    history = call("history/recent")
    assert len(history["errands"]) == 500 and history["has_more"]
    assert history["errands"][0]["id"].startswith(errands[0]["id"])
    mark_all_done()
    rename_places()
    remove_someone()
    call("households/close", seen=call("households/mine"))

    # An emoji takes the most room to save, and a control character takes the most to send.
    place_ids = fill_household("\x01")
    run(place_ids[:1], [listed["errand"] for listed in call("errands/list")])
finally:
    server.terminate()
    server.wait()
