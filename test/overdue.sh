#!/bin/sh
# Runs the built program, $PROGRAM, on 20,000 shipments that are each delayed, lost, partly
# recovered and received short, so that all of them are still listed.
set -e

python3 - <<'PYTHON'
import datetime, json, os, subprocess

sites = [f"camp {number}" for number in range(200)]
rounds = 100
with open("setup.json", "w") as file:
    json.dump({
        "sites": sites,
        "items": ["soap", "bucket"],
        "kits": {"hygiene": {"soap": 5, "bucket": 1}},
        "routes": [{"site": site, "hours": 2, "alert": "carrier"} for site in sites],
    }, file)

def time(hours):
    return f"{datetime.datetime(2026, 1, 1) + datetime.timedelta(hours=hours):%FT%TZ}"

shipments = []
with open("log.jsonl", "w") as file:
    for turn in range(rounds):
        for site in sites:
            def entry(kind, hour, **fields):
                line = {"id": f"{kind} {site} {turn}", "at": time(turn * 24 + hour), "type": kind}
                print(json.dumps({**line, **fields}), file=file)

            shipment = f"dispatch {site} {turn}"
            shipments.append(shipment)
            entry("request", 0, site=site, goods={"hygiene": 10})
            entry("dispatch", 1, site=site, goods={"hygiene": 10})
            entry("delay", 2, shipment=shipment, due=time(turn * 24 + 30))
            entry("loss", 3, shipment=shipment)
            entry("recovery", 4, shipment=shipment, goods={"hygiene": 8})
            entry("receipt", 5, shipment=shipment, goods={"hygiene": 7})

command = [os.environ["PROGRAM"], "setup.json", "log.jsonl", "--at", time(rounds * 24)]
report = json.loads(subprocess.check_output(command + ["--json"]))
assert [row["id"] for row in report["shipments"]] == shipments
assert all(row["goods"] == {"bucket": 1, "soap": 5} for row in report["shipments"])

# Each request but the first comes while the site lacks kits from the one before.
assert report["notices"] == [
    {
        "entry": f"request {site} {turn}",
        "message": f"may repeat request {site} {turn - 1}, but counts as an added need",
    }
    for turn in range(1, rounds) for site in sites
]

# Only the last round's shipments aren't overdue.
assert len(report["balances"]) == 2 * len(sites)
for row in report["balances"]:
    per_kit = 5 if row["item"] == "soap" else 1
    amounts = [row[name] for name in ["traveling", "at_risk", "lost"]]
    assert amounts == [kits * per_kit for kits in [rounds, rounds - 1, 2 * rounds]], row
assert subprocess.check_output(command).count(b"- carrier: ") == len(sites) * (rounds - 1)
PYTHON
