#!/usr/bin/env python3
"""Runs the largest order that's allowed through the built server, and then restarts that."""
import contextlib
import json
import os
import subprocess
import time
import urllib.error
import urllib.request
import uuid

URL = os.environ["URL"]
ACCOUNT = {"email": "ann@example.com", "password": "a-long-password"}
CUT = "Quarter-pound patties, in a sealed pouch"
browser = urllib.request.build_opener(
    urllib.request.ProxyHandler({}), urllib.request.HTTPCookieProcessor()
)


def call(export, /, **arguments):
    headers = {"Content-Type": "application/json", "Origin": URL, "Idempotency-Key": uuid.uuid4().hex}
    request = urllib.request.Request(f"{URL}/_calls/{export}", json.dumps(arguments).encode(), headers)
    started = time.monotonic()
    result = json.load(browser.open(request, timeout=30))
    print(f"{export}: {(time.monotonic() - started) * 1000:.0f} ms")
    return result


def refusal(export, /, **arguments):
    try:
        call(export, **arguments)
    except urllib.error.HTTPError as error:
        return json.load(error)["message"]


@contextlib.contextmanager
def server():
    settings = {"ADMIN_EMAIL": ACCOUNT["email"], "ADMIN_PASSWORD": ACCOUNT["password"]}
    process = subprocess.Popen([os.environ["PROGRAM"]], env=os.environ | settings)
    try:
        for _ in range(300):
            with contextlib.suppress(OSError):
                browser.open(f"{URL}/healthz", timeout=5)
                break
            time.sleep(0.1)
        yield
    finally:
        process.kill()
        process.wait()


def fill_order():
    order_id = call("orders/start", name="A whole herd", household_name="House 1")
    alone = call("orders/summary", order_id=order_id)["households"]
    everyone = [{"id": n, "name": f"House {n}", "parts": 100_000} for n in range(1, 25)]
    change = {"was": {"households": alone}, "now": {"households": everyone}}
    call("households/set_shares", order_id=order_id, change=change)

    patties = {"order_id": order_id, "cut": CUT, "class": "ground"}
    for batch in ["500x1", "500x50", "500x50", "500x19"]:
        call("packages/add", **patties, weight_list=batch)
    assert refusal("packages/add", **patties, weight_list="1") == "An order can have up to 2,000 packages."
    return order_id


def change_classes(order_id, change):
    figures = call("own_classes/preview", order_id=order_id, change=change)
    call("own_classes/save", order_id=order_id, change=change, seen=figures)
    return figures


def add_every_class(order_id):
    """The last of them takes all the packages."""
    for n in range(10):
        cuts = [f"Entrecôte {n}.{at}".ljust(40, "é") for at in range(20)]
        if n == 9:
            cuts[-1] = CUT.upper()
        figures = change_classes(order_id, {"add": {"name": f"Class {n}".ljust(20, "é"), "cuts": cuts}})
    assert [[it["weight"] for it in column["left"]] for column in figures] == [[0] * 24, [2_400] + [2_500] * 23]


def time_take(order_id, items):
    started = time.monotonic()
    receipts = call("takes/take_out", order_id=order_id, household_id=1, items=items)
    seconds = time.monotonic() - started
    call("takes/put_back", order_id=order_id, receipts=receipts)
    return seconds


def check_take_speed(order_id, items):
    """Every other order's writes wait for a take, so it mustn't read the order again for each package."""
    tries = [(time_take(order_id, items[:1]), time_take(order_id, items)) for _ in range(10)]
    one, hundred = map(min, zip(*tries))
    assert hundred < 5 * one, f"100 packages took {hundred / one:.0f} times as long as one"


def shares_and_takes(order_id, wanted):
    standings = call("balances/everyone", order_id=order_id)
    return [(it["share"], it["taken"]) for standing in standings for it in standing["balances"] if it["class"] == wanted]


def check_renaming(order_id):
    """Every household has its ten requests waiting, and the taken packages are put back first."""
    taken = call("takes/list", order_id=order_id)
    call("takes/put_back", order_id=order_id, receipts=[{"number": it["item"]["number"], "at": it["at"]} for it in taken])
    for at, item in enumerate(call("packages/list", order_id=order_id)[-240:]):
        call("requests/ask", order_id=order_id, household_id=1 + at % 24, item=item, note="")

    new_name = "Bœuf haché".ljust(40, "é")
    call("packages/rename_cut", order_id=order_id, cut=CUT, new_name=new_name)
    assert [it["label"]["cut"] for it in call("packages/list", order_id=order_id)] == [new_name] * 2_000
    assert {it["status"] for it in call("requests/list", order_id=order_id)} == {"lapsed"}
    assert call("activity/newest", order_id=order_id, before=None)["events"][0]["text"].endswith("on #1–2000")


with server():
    call("account/sign_in", **ACCOUNT)
    order_id = fill_order()
    items = call("packages/list", order_id=order_id)[:100]
    check_take_speed(order_id, items)
    call("takes/take_out", order_id=order_id, household_id=1, items=items)

with server():
    expected = [(2_500, 100)] + [(2_500, 0)] * 23
    assert len(call("packages/list", order_id=order_id)) == 1_900
    assert shares_and_takes(order_id, "ground") == expected

    add_every_class(order_id)
    check_take_speed(order_id, call("packages/list", order_id=order_id)[:100])

with server():
    last = call("orders/summary", order_id=order_id)["classes"]["own"][9]
    assert shares_and_takes(order_id, {"own": last["id"]}) == expected
    change_classes(order_id, {"remove": last})
    assert shares_and_takes(order_id, "ground") == expected
    check_renaming(order_id)
