#!/usr/bin/env python3
"""A season whose 20,000 shipments are each delayed, lost, partly recovered and received short."""
import season
from season import DAYS, SITES, kits


def take_turn(log, site, day):
    log("request", 0, site=site, goods=kits(10))
    sent = log("dispatch", 1, site=site, goods=kits(10))
    log("delay", 2, shipment=sent, due=season.time(day, 30))
    log("loss", 3, shipment=sent)
    log("recovery", 4, shipment=sent, goods=kits(8))
    log("receipt", 5, shipment=sent, goods=kits(7))


season.write_setup(routes=[{"site": site, "hours": 2, "alert": "carrier"} for site in SITES])
season.write_log(take_turn)
report = season.report()
season.check_shipments(report, "dispatch", hour=1, goods={"bucket": 1, "soap": 5})

# Each request but the first comes while the site lacks kits from the one before.
season.check_repeat_notices(report, first_day=1)

# Only the last day's shipments aren't overdue.
season.check_balances(report, traveling=DAYS, at_risk=DAYS - 1, lost=2 * DAYS)
assert season.run().count("- carrier: ") == len(SITES) * (DAYS - 1)
