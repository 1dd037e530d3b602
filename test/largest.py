#!/usr/bin/env python3
"""Runs the built server with the largest intersection and plans that it allows, from several clients.

An argument says how many intersections the corridor has. slow/largest_corridor.sh passes the limit.
"""
import itertools
import sys
import time
from concurrent.futures import ThreadPoolExecutor

from client import add_person, call, serve

INTERSECTIONS = int(sys.argv[1]) if len(sys.argv) > 1 else 40
MOVEMENTS, PHASES, CYCLE = 64, 64, 3600
CROSSING = {"length": 58.8, "walking_speed": 1.2}


def ring(movement_ids, cycle=CYCLE):
    """Fills the cycle with phases of 56 s, and a longer last one."""
    phases = [
        {"movement_id": movement_ids[i % len(movement_ids)], "green": 51, "yellow": 3,
         "all_red": 2, "walk": 7, "barrier_after": True}
        for i in range(PHASES)
    ]
    phases[-1]["green"] += cycle - 56 * PHASES
    return phases


def main():
    engineer, reviewer, technician = (
        add_person(role, role).token for role in ["engineer", "reviewer", "technician"]
    )
    lead = add_person("lead", "engineer", "reviewer").token
    corridor = call(engineer, "POST", "/corridors", {"name": "Long Road", "cycle": CYCLE}, 201)
    corridor_path = f"/corridors/{corridor['id']}"

    def add_approved_plan(number):
        added = call(engineer, "POST", f"{corridor_path}/intersections", {"name": str(number)}, 201)
        path = f"/intersections/{added['id']}"

        # Only the first has every movement and conflict, since each of those takes a request.
        ids = [
            call(engineer, "POST", f"{path}/movements", {"name": str(i), "crossing": CROSSING}, 201)["id"]
            for i in range(MOVEMENTS if number == 0 else 2)
        ]
        for i, one in enumerate(ids):
            for other in ids[:i]:
                call(engineer, "PUT", f"{path}/conflicts/{one}/{other}")

        clashing = {"ring1": ring(ids), "ring2": ring(ids[::-1])}
        faults = call(engineer, "POST", f"{path}/versions", clashing, 422)["faults"]
        assert [fault["rule"] for fault in faults] == ["overlap"] * PHASES

        hasty = [
            {**phase, "green": 1, "yellow": 0, "all_red": phase["green"] + 4} for phase in ring(ids[:1])
        ]
        harmful = {"ring1": hasty, "ring2": ring(ids[:1])}
        faults = call(engineer, "POST", f"{path}/versions", harmful, 422)["faults"]
        assert [fault["rule"] for fault in faults] == (
            ["short_yellow", "walk_outlasts_green"] * PHASES
            + ["rings_disagree"] * PHASES
            + ["unserved_movement"] * (len(ids) - 1)
        )

        timing = {"ring1": ring(ids), "ring2": ring(ids)}
        version = call(lead, "POST", f"{path}/versions", timing, 201)["id"]
        call(lead, "POST", f"/versions/{version}/submit")
        review = {"decision": "approve", "comment": "\N{VERTICAL TRAFFIC LIGHT}" * 5000}
        call(reviewer, "POST", f"/versions/{version}/review", review, 201)
        assert call(technician, "GET", f"{path}/approved")["timing"] == timing

        copy = call(engineer, "POST", f"{path}/versions", timing, 201)["id"]
        call(engineer, "POST", f"/versions/{copy}/submit")
        call(lead, "POST", f"/versions/{copy}/review", review, 403)
        call(reviewer, "POST", f"/versions/{copy}/review", review, 201)
        return path, ids

    with ThreadPoolExecutor(4) as clients:
        layouts = list(clients.map(add_approved_plan, range(INTERSECTIONS)))

    started = time.monotonic()
    report = call(reviewer, "GET", f"{corridor_path}/cycle-check?cycle=90")
    print(f"the cycle check took {time.monotonic() - started:.2f} s")
    assert len(report["failing"]) == INTERSECTIONS and report["passing"] == []
    assert all(plan["shortest_cycle"] == 56 * PHASES and plan["too_short"] for plan in report["failing"])

    def prepare(cycle):
        """Opens a retiming, and stages a plan at every intersection."""
        retiming = call(engineer, "POST", f"{corridor_path}/retimings", {"cycle": cycle}, 201)
        assert len(retiming["missing_intersection_ids"]) == INTERSECTIONS
        retiming_path = f"/retimings/{retiming['id']}"

        def stage(layout):
            path, ids = layout
            timing = {"ring1": ring(ids, cycle), "ring2": ring(ids, cycle)}
            assert call(engineer, "POST", f"{retiming_path}{path}/check", timing)["is_safe"]
            version = call(engineer, "POST", f"{retiming_path}{path}/versions", timing, 201)["id"]
            call(engineer, "POST", f"/versions/{version}/submit")
            call(reviewer, "POST", f"/versions/{version}/review", {"decision": "approve"}, 201)
            return version

        with ThreadPoolExecutor(4) as clients:
            return retiming_path, list(clients.map(stage, layouts))

    retiming_path, approved = prepare(56 * PHASES)
    started = time.monotonic()
    assert call(engineer, "POST", f"{retiming_path}/activate")["lapsed_version_ids"] == []
    print(f"the activation took {time.monotonic() - started:.2f} s")
    report = call(reviewer, "GET", f"{corridor_path}/cycle-check?cycle={56 * PHASES}")
    in_force = {f"/intersections/{plan['intersection_id']}": plan["version_id"] for plan in report["passing"]}
    assert [in_force[path] for path, _ in layouts] == approved

    retiming_path, staged = prepare(CYCLE)
    assert call(engineer, "POST", f"{retiming_path}/cancel")["lapsed_version_ids"] == sorted(staged)

    _, staged = prepare(CYCLE)
    lapsed = call(engineer, "PUT", f"{corridor_path}/cycle", {"cycle": 90})["lapsed_version_ids"]
    assert lapsed == sorted(approved + staged)
    retimings = call(reviewer, "GET", f"{corridor_path}/retimings")["items"]
    assert [each["status"] for each in retimings] == ["activated", "cancelled", "cancelled"]
    assert call(technician, "GET", "/versions")["items"] == []

    # The largest comparison has a change at every position of both rings.
    call(engineer, "PUT", f"{corridor_path}/cycle", {"cycle": CYCLE})
    path, ids = layouts[0]
    before = ring(ids, 56 * PHASES)
    after = [
        {**phase, "green": phase["green"] - 2, "yellow": 4, "all_red": 3, "walk": 6, "barrier_after": False}
        for phase in ring(ids[::-1])
    ]
    version = call(engineer, "POST", f"{path}/versions", {"ring1": after, "ring2": after}, 201)["id"]
    started = time.monotonic()
    compared = call(reviewer, "GET", f"/versions/{version}/changes")
    print(f"the comparison took {time.monotonic() - started:.3f} s")
    fields = ["movement_id", "green", "yellow", "all_red", "walk", "barrier_after"]
    assert compared["from_version_id"] == approved[0]
    assert compared["changes"] == [
        {"ring": number, "phase": i + 1, "before": before[i], "after": after[i], "fields": fields}
        for number in (1, 2)
        for i in range(PHASES)
    ]
    assert compared["layout_changes"] == {"crossings": [], "conflicts_added": [], "conflicts_removed": []}

    # The largest change of layout has every crossing and every conflict.
    pairs = [{"first_id": one, "second_id": other} for one, other in itertools.combinations(ids, 2)]
    for pair in pairs:
        call(engineer, "DELETE", f"{path}/conflicts/{pair['first_id']}/{pair['second_id']}")
    shorter = {"length": 5.88, "walking_speed": 1.2}
    for movement_id in ids:
        call(engineer, "PUT", f"/movements/{movement_id}/crossing", shorter)
    version = call(engineer, "POST", f"{path}/versions", {"ring1": after, "ring2": after}, 201)["id"]
    started = time.monotonic()
    compared = call(reviewer, "GET", f"/versions/{version}/changes")
    print(f"the comparison of layouts took {time.monotonic() - started:.3f} s")
    assert compared["layout_changes"] == {
        "crossings": [{"movement_id": each, "before": CROSSING, "after": shorter} for each in ids],
        "conflicts_added": [],
        "conflicts_removed": pairs,
    }


serve(main)
