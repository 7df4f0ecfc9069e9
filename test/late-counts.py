#!/usr/bin/env python3
"""A season in which sites ask, repeat themselves, lose part of a shipment and report counts late."""
import season
from season import DAYS, kits


def take_turn(log, site, day):
    log("request", 0, site=site, goods=kits(10))
    log("approval", 1, site=site, goods=kits(10))
    sent = log("dispatch", 2, site=site, goods=kits(10))
    log("loss", 4, shipment=sent, goods=kits(1))
    log("receipt", 5, shipment=sent, goods=kits(9))
    log("count", 3, site=site, goods=kits(day + 10))


season.write_setup(escalations=[{"after_hours": 1, "alert": "coordinator"}])
season.write_log(take_turn)
report = season.report()

# Each request but the first comes while the site lacks a kit from the one before.
season.check_repeat_notices(report, first_day=1)
season.check_balances(report, requested=10 * DAYS, received=9 * DAYS, lost=DAYS, open=DAYS)
for row in report["balances"]:
    assert row["alert"] == ["coordinator"], row
