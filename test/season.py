"""What the large scripts share: a season's log, in which 200 sites each take a turn on 100 days."""
import datetime, json, os, subprocess

SITES = [f"camp {number}" for number in range(200)]
DAYS = 100
KIT = {"soap": 5, "bucket": 1}


def time(day, hour=0):
    return f"{datetime.datetime(2026, 1, 1) + datetime.timedelta(days=day, hours=hour):%FT%TZ}"


def entry_id(kind, site, day, hour):
    return f"{kind} {site} {day} {hour}"


def turns(first_day=0):
    return [(site, day) for day in range(first_day, DAYS) for site in SITES]


def kits(number):
    return {"hygiene": number}


def write_setup(**fields):
    with open("setup.json", "w") as file:
        json.dump({"sites": SITES, "items": list(KIT), "kits": {"hygiene": KIT}, **fields}, file)


def write_log(take_turn):
    """Calls take_turn(log, site, day) for each turn. `log` writes an entry, and returns its id."""
    with open("log.jsonl", "w") as file:
        for site, day in turns():
            def log(kind, hour, **fields):
                entry = {"id": entry_id(kind, site, day, hour), "at": time(day, hour), "type": kind}
                print(json.dumps({**entry, **fields}), file=file)
                return entry["id"]

            take_turn(log, site, day)


def run(*options):
    """Runs the built program, $PROGRAM, as of the season's end, and returns what it prints."""
    command = [os.environ["PROGRAM"], "setup.json", "log.jsonl", "--at", time(DAYS), *options]
    return subprocess.check_output(command, text=True)


def report():
    return json.loads(run("--json"))


def check_repeat_notices(report, first_day):
    """The only notices are that each request from `first_day` on may repeat the day before's."""
    expected = []
    for site, day in turns(first_day):
        earlier = entry_id("request", site, day - 1, 0)
        expected.append({
            "entry": entry_id("request", site, day, 0),
            "message": f"may repeat {earlier}, but counts as an added need",
        })

    assert report["notices"] == expected


def check_balances(report, **in_kits):
    """Every site has a balance for each item, whose named amounts come to so many kits."""
    assert len(report["balances"]) == len(KIT) * len(SITES)
    for row in report["balances"]:
        for name, number in in_kits.items():
            assert row[name] == number * KIT[row["item"]], (name, row)


def check_shipments(report, kind, hour, goods):
    """What is on the way is each turn's shipment from that entry, with just these goods left."""
    ids = [entry_id(kind, site, day, hour) for site, day in turns()]
    assert [row["id"] for row in report["shipments"]] == ids
    assert all(row["goods"] == goods for row in report["shipments"])
