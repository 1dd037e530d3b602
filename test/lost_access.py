#!/usr/bin/env python3
"""Takes someone's token or roles away while the built server is in the middle of their writes."""
import itertools
import threading
import time
from concurrent.futures import ThreadPoolExecutor

from client import ADMIN, add_person, call, send, serve

INTERSECTIONS, TRIES = 20, 3

# The admin's request, its status, and the status that the caller gets from then on.
LOSSES = {
    "revoked token": ("DELETE", "token", None, 204, 401),
    "replaced token": ("POST", "token", None, 201, 401),
    "no roles": ("PUT", "roles", {"roles": []}, 200, 403),
}


class Street:
    def __init__(self):
        self.ann, self.rae = add_person("Ann", "engineer"), add_person("Rae", "reviewer")
        corridor = call(self.ann.token, "POST", "/corridors", {"name": "Main Street", "cycle": 60}, 201)
        self.path = f"/corridors/{corridor['id']}"
        self.junctions = [self.add_junction(str(i)) for i in range(INTERSECTIONS)]

    def add_junction(self, name):
        """Returns its path, and its one movement's id."""
        added = call(self.ann.token, "POST", f"{self.path}/intersections", {"name": name}, 201)
        path = f"/intersections/{added['id']}"
        return path, call(self.ann.token, "POST", f"{path}/movements", {"name": "north"}, 201)["id"]

    def cycle(self):
        return call(self.rae.token, "GET", self.path)["cycle"]

    def submit(self, junction, cycle, prefix=""):
        path, movement_id = junction
        version = call(self.ann.token, "POST", f"{prefix}{path}/versions", plan(movement_id, cycle), 201)
        call(self.ann.token, "POST", f"/versions/{version['id']}/submit")
        return f"/versions/{version['id']}"

    def approve_all(self, cycle, prefix=""):
        for junction in self.junctions:
            version = self.submit(junction, cycle, prefix)
            call(self.rae.token, "POST", f"{version}/review", {"decision": "approve"}, 201)


def plan(movement_id, cycle):
    ring = [{"movement_id": movement_id, "green": cycle - 5, "yellow": 3, "all_red": 2}]
    return {"ring1": ring, "ring2": ring}


# Each of these prepares a write. It returns the request, its status if it's done, how far behind
# the admin is, and a path whose reply shows whether it has taken effect.


def approval(street):
    version = street.submit(street.junctions[0], street.cycle())
    return ("POST", f"{version}/review", {"decision": "approve"}), 201, 0.001, version


def change_of_cycle(street):
    cycle = street.cycle()
    street.approve_all(cycle)
    return ("PUT", f"{street.path}/cycle", {"cycle": cycle + 1}), 200, 0.002, street.path


def activation(street):
    cycle = street.cycle() + 1
    retiming = call(street.ann.token, "POST", f"{street.path}/retimings", {"cycle": cycle}, 201)
    path = f"/retimings/{retiming['id']}"
    street.approve_all(cycle, path)
    return ("POST", f"{path}/activate"), 200, 0.02, path


def race(street, write, loss, attempt):
    caller = add_person(f"{write.__name__}, {loss}, {attempt}", "engineer", "reviewer")
    request, done, delay, shown = write(street)
    method, lost, body, answer, refused = LOSSES[loss]
    before = call(street.rae.token, "GET", shown)
    with ThreadPoolExecutor(1) as client:
        reply = client.submit(send, caller.token, *request)
        time.sleep(delay)
        call(ADMIN, method, f"/accounts/{caller.id}/{lost}", body, answer)
        when_answered = call(street.rae.token, "GET", shown)
        status, _ = reply.result()

    case = (write.__name__, loss, status)
    assert call(street.rae.token, "GET", shown) == when_answered, ("it took effect afterward", case)
    assert status == (refused if when_answered == before else done), case
    if write is activation and status == refused:
        call(street.ann.token, "POST", f"{shown}/cancel")


def revoke_while_busy(street):
    """Ann always has a write under way, so the admin can't wait for a moment when she has none."""
    cycle, is_busy, deadline = street.cycle(), threading.Barrier(9), time.monotonic() + 60

    def keep_drafting(junction):
        path, movement_id = junction
        request = (street.ann.token, "POST", f"{path}/versions", plan(movement_id, cycle))
        call(*request, 201)
        is_busy.wait(30)
        while (status := send(*request)[0]) == 201 and time.monotonic() < deadline:
            pass
        return status

    with ThreadPoolExecutor(8) as clients:
        statuses = clients.map(keep_drafting, street.junctions[:8])
        is_busy.wait(30)
        time.sleep(0.2)
        started = time.monotonic()
        call(ADMIN, "DELETE", f"/accounts/{street.ann.id}/token", status=204)
        took = time.monotonic() - started
        print(f"revoking a busy token took {took:.3f} s")
        assert took < 10
        assert list(statuses) == [401] * 8


def main():
    street = Street()
    for write, loss, attempt in itertools.product([approval, change_of_cycle, activation], LOSSES, range(TRIES)):
        race(street, write, loss, attempt)
    revoke_while_busy(street)


serve(main)
