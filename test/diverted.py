#!/usr/bin/env python3
"""A season whose 20,000 shipments are each partly received, diverted, partly lost and sent back."""
import season
from season import DAYS, SITES, kits

NEXT_SITE = dict(zip(SITES, SITES[1:] + SITES[:1]))


def take_turn(log, site, day):
    # Each site lacks 3 more kits than it's sent, so those that pass through aren't spare.
    asked = kits(13 if day == 0 else 10)
    log("request", 0, site=site, goods=asked)
    log("approval", 0, site=site, goods=asked)
    sent = log("dispatch", 1, site=site, goods=kits(10))
    log("receipt", 2, shipment=sent, goods=kits(7))
    diverted = log("diversion", 3, shipment=sent, site=NEXT_SITE[site])
    log("loss", 4, shipment=diverted, goods=kits(1))
    log("diversion", 5, shipment=diverted, site=site)


season.write_setup()
season.write_log(take_turn)
report = season.report()
season.check_shipments(report, "diversion", hour=5, goods={"bucket": 2, "soap": 10})

# The first request is for other goods. From the third, the site lacks kits from the one before.
season.check_repeat_notices(report, first_day=2)
season.check_balances(
    report,
    requested=10 * DAYS + 3,
    received=7 * DAYS,
    traveling=2 * DAYS,
    to_send=DAYS + 3,
    lost=DAYS,
)
