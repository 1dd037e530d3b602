#!/usr/bin/env python3
"""Runs the built server with the largest intersection and plans that it allows, from several clients.

An argument says how many intersections the corridor has. slow/largest_corridor.sh passes the limit.
"""
import itertools
import sys
import time
from concurrent.futures import ThreadPoolExecutor

from client import add_person, call, serve

INTERSECTIONS = int(sys.argv[1]) if len(sys.argv) > 1 else 40
MOVEMENTS, PHASES, CYCLE = 64, 64, 3600
SHORTEST_CYCLE = 56 * PHASES
CROSSING = {"length": 58.8, "walking_speed": 1.2}


def ring(movement_ids, cycle=CYCLE):
    """Fills the cycle with phases of 56 s, and a longer last one."""
    phases = [
        {"movement_id": movement_ids[i % len(movement_ids)], "green": 51, "yellow": 3,
         "all_red": 2, "walk": 7, "barrier_after": True}
        for i in range(PHASES)
    ]
    phases[-1]["green"] += cycle - 56 * PHASES
    return phases


def in_both_rings(phases):
    return {"ring1": phases, "ring2": phases}


def timed_call(what, *request):
    started = time.monotonic()
    reply = call(*request)
    print(f"{what} took {time.monotonic() - started:.3f} s")
    return reply


def from_several_clients(work, items):
    with ThreadPoolExecutor(4) as clients:
        return list(clients.map(work, items))


class Road:
    """A corridor with an approved plan at each of its junctions, and its people's tokens."""

    def __init__(self):
        self.engineer, self.reviewer, self.technician = (
            add_person(role, role).token for role in ["engineer", "reviewer", "technician"]
        )
        self.lead = add_person("lead", "engineer", "reviewer").token
        corridor = call(self.engineer, "POST", "/corridors", {"name": "Long Road", "cycle": CYCLE}, 201)
        self.path = f"/corridors/{corridor['id']}"
        self.junctions = from_several_clients(self.add_junction, range(INTERSECTIONS))

    def add_junction(self, number):
        """Returns its path, and its movements' ids."""
        added = call(self.engineer, "POST", f"{self.path}/intersections", {"name": str(number)}, 201)
        path = f"/intersections/{added['id']}"

        # Only the first has every movement and conflict, since each of those takes a request.
        ids = [
            call(self.engineer, "POST", f"{path}/movements", {"name": str(i), "crossing": CROSSING}, 201)["id"]
            for i in range(MOVEMENTS if number == 0 else 2)
        ]
        for i, one in enumerate(ids):
            for other in ids[:i]:
                call(self.engineer, "PUT", f"{path}/conflicts/{one}/{other}")

        self.try_unsafe_plans(path, ids)
        self.approve_plan_and_copy(path, ids)
        return path, ids

    def try_unsafe_plans(self, path, ids):
        clashing = {"ring1": ring(ids), "ring2": ring(ids[::-1])}
        faults = call(self.engineer, "POST", f"{path}/versions", clashing, 422)["faults"]
        assert [fault["rule"] for fault in faults] == ["overlap"] * PHASES

        hasty = [
            {**phase, "green": 1, "yellow": 0, "all_red": phase["green"] + 4} for phase in ring(ids[:1])
        ]
        harmful = {"ring1": hasty, "ring2": ring(ids[:1])}
        faults = call(self.engineer, "POST", f"{path}/versions", harmful, 422)["faults"]
        assert [fault["rule"] for fault in faults] == (
            ["short_yellow", "walk_outlasts_green"] * PHASES
            + ["rings_disagree"] * PHASES
            + ["unserved_movement"] * (len(ids) - 1)
        )

    def approve_plan_and_copy(self, path, ids):
        timing = in_both_rings(ring(ids))
        version = draft_and_submit(self.lead, path, timing)
        review = {"decision": "approve", "comment": "\N{VERTICAL TRAFFIC LIGHT}" * 5000}
        call(self.reviewer, "POST", f"/versions/{version}/review", review, 201)
        assert call(self.technician, "GET", f"{path}/approved")["timing"] == timing

        copy = draft_and_submit(self.engineer, path, timing)
        call(self.lead, "POST", f"/versions/{copy}/review", review, 403)
        call(self.reviewer, "POST", f"/versions/{copy}/review", review, 201)

    def prepare_retiming(self, cycle):
        """Opens a retiming, and stages a plan at every junction. Returns its path, and their ids."""
        retiming = call(self.engineer, "POST", f"{self.path}/retimings", {"cycle": cycle}, 201)
        assert len(retiming["missing_intersection_ids"]) == INTERSECTIONS
        retiming_path = f"/retimings/{retiming['id']}"

        def stage(junction):
            path, ids = junction
            timing = in_both_rings(ring(ids, cycle))
            assert call(self.engineer, "POST", f"{retiming_path}{path}/check", timing)["is_safe"]
            version = draft_and_submit(self.engineer, retiming_path + path, timing)
            call(self.reviewer, "POST", f"/versions/{version}/review", {"decision": "approve"}, 201)
            return version

        return retiming_path, from_several_clients(stage, self.junctions)


def draft(author, path, timing):
    return call(author, "POST", f"{path}/versions", timing, 201)["id"]


def draft_and_submit(author, path, timing):
    version = draft(author, path, timing)
    call(author, "POST", f"/versions/{version}/submit")
    return version


def check_cycle_report(road):
    report = timed_call("the cycle check", road.reviewer, "GET", f"{road.path}/cycle-check?cycle=90")
    assert len(report["failing"]) == INTERSECTIONS and report["passing"] == []
    assert all(plan["shortest_cycle"] == SHORTEST_CYCLE and plan["too_short"] for plan in report["failing"])


def activate_retiming(road):
    """Returns the ids of the versions that it puts in force."""
    retiming_path, staged = road.prepare_retiming(SHORTEST_CYCLE)
    activated = timed_call("the activation", road.engineer, "POST", f"{retiming_path}/activate")
    assert activated["lapsed_version_ids"] == []
    report = call(road.reviewer, "GET", f"{road.path}/cycle-check?cycle={SHORTEST_CYCLE}")
    in_force = {f"/intersections/{plan['intersection_id']}": plan["version_id"] for plan in report["passing"]}
    assert [in_force[path] for path, _ in road.junctions] == staged
    return staged


def cancel_retiming(road):
    retiming_path, staged = road.prepare_retiming(CYCLE)
    assert call(road.engineer, "POST", f"{retiming_path}/cancel")["lapsed_version_ids"] == sorted(staged)


def change_cycle_during_retiming(road, approved):
    _, staged = road.prepare_retiming(CYCLE)
    lapsed = call(road.engineer, "PUT", f"{road.path}/cycle", {"cycle": 90})["lapsed_version_ids"]
    assert lapsed == sorted(approved + staged)
    retimings = call(road.reviewer, "GET", f"{road.path}/retimings")["items"]
    assert [each["status"] for each in retimings] == ["activated", "cancelled", "cancelled"]
    assert call(road.technician, "GET", "/versions")["items"] == []


def altered_ring(movement_ids):
    """Each field of each phase differs from what `ring` has there."""
    return [
        {**phase, "green": phase["green"] - 2, "yellow": 4, "all_red": 3, "walk": 6, "barrier_after": False}
        for phase in ring(movement_ids[::-1])
    ]


def compare_timings(road, last_in_force):
    """The largest comparison has a change at every position of both rings."""
    call(road.engineer, "PUT", f"{road.path}/cycle", {"cycle": CYCLE})
    path, ids = road.junctions[0]
    before, after = ring(ids, SHORTEST_CYCLE), altered_ring(ids)
    version = draft(road.engineer, path, in_both_rings(after))
    compared = timed_call("the comparison", road.reviewer, "GET", f"/versions/{version}/changes")
    fields = ["movement_id", "green", "yellow", "all_red", "walk", "barrier_after"]
    assert compared["from_version_id"] == last_in_force
    assert compared["changes"] == [
        {"ring": number, "phase": i + 1, "before": before[i], "after": after[i], "fields": fields}
        for number in (1, 2)
        for i in range(PHASES)
    ]
    assert compared["layout_changes"] == {"crossings": [], "conflicts_added": [], "conflicts_removed": []}


def compare_layouts(road):
    """The largest change of layout has every crossing and every conflict."""
    path, ids = road.junctions[0]
    pairs = [{"first_id": one, "second_id": other} for one, other in itertools.combinations(ids, 2)]
    for pair in pairs:
        call(road.engineer, "DELETE", f"{path}/conflicts/{pair['first_id']}/{pair['second_id']}")
    shorter = {"length": 5.88, "walking_speed": 1.2}
    for movement_id in ids:
        call(road.engineer, "PUT", f"/movements/{movement_id}/crossing", shorter)
    version = draft(road.engineer, path, in_both_rings(altered_ring(ids)))
    compared = timed_call("the comparison of layouts", road.reviewer, "GET", f"/versions/{version}/changes")
    assert compared["layout_changes"] == {
        "crossings": [{"movement_id": each, "before": CROSSING, "after": shorter} for each in ids],
        "conflicts_added": [],
        "conflicts_removed": pairs,
    }


def main():
    road = Road()
    check_cycle_report(road)
    approved = activate_retiming(road)
    cancel_retiming(road)
    change_cycle_during_retiming(road, approved)
    compare_timings(road, last_in_force=approved[0])
    compare_layouts(road)


serve(main)
