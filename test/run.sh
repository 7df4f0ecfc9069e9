#!/bin/sh
# Runs the built program, $PROGRAM, on a season's log: 200 sites that each ask, repeat themselves,
# lose a part of a shipment and report their counts late, for 100 rounds.
set -e

python3 - <<'PYTHON'
import datetime, json, os, subprocess

sites = [f"camp {number}" for number in range(200)]
rounds = 100
with open("setup.json", "w") as file:
    json.dump({
        "sites": sites,
        "items": ["soap", "bucket"],
        "kits": {"hygiene": {"soap": 5, "bucket": 1}},
        "escalations": [{"after_hours": 1, "alert": "coordinator"}],
    }, file)

def time(hours):
    return f"{datetime.datetime(2026, 1, 1) + datetime.timedelta(hours=hours):%FT%TZ}"

with open("log.jsonl", "w") as file:
    for turn in range(rounds):
        for site in sites:
            def entry(kind, hour, kits, **fields):
                line = {"id": f"{kind} {site} {turn}", "at": time(turn * 24 + hour), "type": kind}
                print(json.dumps({**line, "goods": {"hygiene": kits}, **fields}), file=file)

            shipment = f"dispatch {site} {turn}"
            entry("request", 0, 10, site=site)
            entry("approval", 1, 10, site=site)
            entry("dispatch", 2, 10, site=site)
            entry("loss", 4, 1, shipment=shipment)
            entry("receipt", 5, 9, shipment=shipment)
            entry("count", 3, turn + 10, site=site)

command = [os.environ["PROGRAM"], "setup.json", "log.jsonl", "--json", "--at", time(rounds * 24)]
report = json.loads(subprocess.run(command, check=True, stdout=subprocess.PIPE).stdout)
assert len(report["balances"]) == 2 * len(sites)

# Each request but the first comes while the site lacks a kit from the one before.
assert report["notices"] == [
    {
        "entry": f"request {site} {turn}",
        "message": f"may repeat request {site} {turn - 1}, but counts as an added need",
    }
    for turn in range(1, rounds) for site in sites
]
for row in report["balances"]:
    per_kit = 5 if row["item"] == "soap" else 1
    amounts = [row[name] for name in ["requested", "received", "lost", "open"]]
    assert amounts == [kits * rounds * per_kit for kits in [10, 9, 1, 1]], row
    assert row["alert"] == ["coordinator"], row
PYTHON
