#!/usr/bin/env python3
"""Calibrates the largest rig with the built programs, once a twin ahead of it is canceled,
applies its delays, reads it all back after a crash, and retries an application that failed."""
import csv
import io
import json
import os
import subprocess
import time
import urllib.request

INSTRUMENTS, PROBES, TICK, TOLERANCE = 256, 1000, 125, 20
FAKES_PORT = int(os.environ["PORT"]) + 1
children = []
opener = urllib.request.build_opener(urllib.request.ProxyHandler({}))


def start(program, **settings):
    """Starts a program, and waits until it says that it's ready."""
    child = subprocess.Popen([program], env={**os.environ, **settings}, stdout=subprocess.PIPE)
    children.append(child)
    assert child.stdout.readline(), f"{program} didn't start"
    return child


def start_server(origin=f"http://127.0.0.1:{FAKES_PORT}"):
    return start(os.environ["PROGRAM"], INSTRUMENT_ORIGINS=origin)


def crash(server):
    server.kill()
    server.wait()


def call(path, method="GET", body=None):
    data = None if body is None else json.dumps(body).encode()
    headers = {"content-type": "application/json"}
    request = urllib.request.Request(os.environ["URL"] + path, data, headers, method=method)
    with opener.open(request, timeout=60) as response:
        return response.read().decode("utf-8-sig")


def instrument(i):
    """Every sixteenth has a loose cable."""
    jitter = 500 if i % 16 == 15 else TOLERANCE // 2
    query = f"arrival_ps={i * 3_900_000_007}&jitter_ps={jitter}"
    return {"name": f"scope {i}".ljust(100, "."), "endpoint": f"http://127.0.0.1:{FAKES_PORT}/probe?{query}"}


def calibrate():
    instruments = [instrument(i) for i in range(INSTRUMENTS)]
    rig = {"tick_ps": TICK, "tolerance_ps": TOLERANCE, "probes": PROBES, "instruments": instruments}
    for name in ["twin", "big"]:
        call(f"/rigs/{name}", "PUT", rig)
        call(f"/rigs/{name}/calibrations", "POST")
    time.sleep(0.2)
    assert json.loads(call("/rigs/twin/calibrations/1/cancel", "POST"))["status"] == "canceled"
    deadline = time.monotonic() + 240
    while json.loads(call("/rigs/big/calibrations"))["calibrations"][0]["status"] == "pending":
        assert time.monotonic() < deadline, "the calibration didn't end"
        time.sleep(0.2)
    return json.loads(call("/rigs/big/calibrations/1"))


def check_rules(results):
    assert len(results) == INSTRUMENTS
    for i, result in enumerate(results):
        readings = result["readings_ps"]
        assert len(readings) == PROBES
        assert result["status"] == ("unstable" if i % 16 == 15 else "aligned")
        assert ("delay_ticks" in result) == (max(readings) - min(readings) <= TOLERANCE)

    aligned = [result for result in results if result["status"] == "aligned"]
    effective = [result["arrival_ps"] + result["delay_ticks"] * TICK for result in aligned]
    assert max(effective) - min(effective) < TICK
    assert aligned[-1]["delay_ticks"] == 0
    assert all(result["delay_ticks"] >= 0 for result in aligned)

    # With a tick less, any instrument would be too far ahead of the last one.
    assert max(effective) <= aligned[-1]["arrival_ps"]


def run_application(path):
    """Starts an application, and returns its report once it has ended."""
    number = json.loads(call(path, "POST"))["number"]
    deadline = time.monotonic() + 60
    while json.loads(call("/rigs/big/applications"))["applications"][0]["status"] == "pending":
        assert time.monotonic() < deadline, "the application didn't end"
        time.sleep(0.05)
    return json.loads(call(f"/rigs/big/applications/{number}"))


def check_applied(application, results):
    assert application["status"] == "applied"
    assert application["instruments"] == [
        {"name": result["name"], "delay_ticks": result["delay_ticks"], "status": "set"}
        if result["status"] == "aligned"
        else {"name": result["name"], "status": "skipped"}
        for result in results
    ]


def check_in_force(results, application):
    sums = [result["arrival_ps"] + result["delay_ps"] for result in results if "delay_ps" in result]
    assert json.loads(call("/rigs/big/in-force")) == {
        "in_force": True,
        "calibration": 1,
        "application": application,
        "without_delay": [result["name"] for result in results if "delay_ps" not in result],
        "checked_by": 1,
        "skew_ps": max(sums) - min(sums),
        "within_tick": True,
    }


try:
    start(os.path.join(os.environ["BIN"], "fake_instruments"), PORT=str(FAKES_PORT))
    server = start_server()
    report = calibrate()
    check_rules(report["instruments"])
    application = run_application("/rigs/big/calibrations/1/apply")
    check_applied(application, report["instruments"])

    crash(server)
    server = start_server()
    assert json.loads(call("/rigs/big/calibrations/1")) == report
    assert json.loads(call("/rigs/twin/calibrations/1"))["status"] == "canceled"
    assert json.loads(call("/rigs/big/applications/1")) == application
    check_in_force(report["instruments"], 1)

    delays = [str(result.get("delay_ticks", "")) for result in report["instruments"]]
    for path in ["/rigs/big/history.csv", "/rigs/big/calibrations/1/sheet.csv"]:
        assert [row["delay_ticks"] for row in csv.DictReader(io.StringIO(call(path)))] == delays
    assert len(json.loads(call("/rigs/big/comparison?from=1&to=1"))["instruments"]) == INSTRUMENTS

    # Every instrument fails while its origin is off the list.
    crash(server)
    server = start_server("http://127.0.0.1:1")
    failed = run_application("/rigs/big/calibrations/1/apply")
    assert {result["status"] for result in failed["instruments"]} == {"failed", "skipped"}
    crash(server)
    server = start_server()
    check_applied(run_application("/rigs/big/applications/2/retry"), report["instruments"])
    check_in_force(report["instruments"], 3)
    assert json.loads(call("/rigs/big/applications/2")) == failed

    server.terminate()
    assert server.wait(timeout=30) == 0, "the server didn't stop cleanly"
finally:
    for child in children:
        child.kill()
        child.wait()
