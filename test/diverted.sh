#!/bin/sh
# Runs the built program, $PROGRAM, on 20,000 shipments that are each partly received, diverted to
# the next site, partly lost there and diverted back.
set -e

python3 - <<'PYTHON'
import datetime, json, os, subprocess

sites = [f"camp {number}" for number in range(200)]
rounds = 100
with open("setup.json", "w") as file:
    json.dump({
        "sites": sites,
        "items": ["soap", "bucket"],
        "kits": {"hygiene": {"soap": 5, "bucket": 1}},
    }, file)

def time(hours):
    return f"{datetime.datetime(2026, 1, 1) + datetime.timedelta(hours=hours):%FT%TZ}"

shipments = []
with open("log.jsonl", "w") as file:
    for turn in range(rounds):
        for site, next_site in zip(sites, sites[1:] + sites[:1]):
            def entry(kind, hour, **fields):
                name = f"{kind} {site} {turn} {hour}"
                line = {"id": name, "at": time(turn * 24 + hour), "type": kind}
                print(json.dumps({**line, **fields}), file=file)
                return name

            # Each site lacks 3 more kits than it's sent, so those that pass through aren't spare.
            asked = {"hygiene": 13 if turn == 0 else 10}
            entry("request", 0, site=site, goods=asked)
            entry("approval", 0, site=site, goods=asked)
            sent = entry("dispatch", 1, site=site, goods={"hygiene": 10})
            entry("receipt", 2, shipment=sent, goods={"hygiene": 7})
            diverted = entry("diversion", 3, shipment=sent, site=next_site)
            entry("loss", 4, shipment=diverted, goods={"hygiene": 1})
            shipments.append(entry("diversion", 5, shipment=diverted, site=site))

command = [os.environ["PROGRAM"], "setup.json", "log.jsonl", "--json", "--at", time(rounds * 24)]
report = json.loads(subprocess.check_output(command))
assert [row["id"] for row in report["shipments"]] == shipments
assert all(row["goods"] == {"bucket": 2, "soap": 10} for row in report["shipments"])

# The first request is for other goods. From the third, the site lacks kits from the one before.
assert report["notices"] == [
    {
        "entry": f"request {site} {turn} 0",
        "message": f"may repeat request {site} {turn - 1} 0, but counts as an added need",
    }
    for turn in range(2, rounds) for site in sites
]

assert len(report["balances"]) == 2 * len(sites)
for row in report["balances"]:
    per_kit = 5 if row["item"] == "soap" else 1
    amounts = [row[name] for name in ["requested", "received", "traveling", "to_send", "lost"]]
    in_kits = [10 * rounds + 3, 7 * rounds, 2 * rounds, rounds + 3, rounds]
    assert amounts == [kits * per_kit for kits in in_kits], row
PYTHON
