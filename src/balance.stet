// Where one site stands on one item, how long it has waited, and who should hear of it.
import json { Json }
import ./account { Account }
import ./lots { Group, Lots, Quantity }
import ./need { Need }
import ./setup { Escalation }

pub type Balance {
  pub readonly site: Text,
  pub readonly item: Text,
  pub readonly requested: Quantity,
  pub readonly received: Quantity,
  pub readonly traveling: Quantity,
  // The part of `traveling` that shipments which aren't overdue couldn't meet.
  pub readonly at_risk: Quantity,
  pub readonly declined: Quantity,
  pub readonly withdrawn: Quantity,
  // The true unmet need, which nothing on its way will cover.
  pub readonly open: Quantity,
  // The part of `open` that is approved. The rest awaits a decision.
  pub readonly to_send: Quantity,
  // These three are about goods and not about requests, so they're outside the sum.
  pub readonly lost: Quantity,
  pub readonly spare_traveling: Quantity,
  pub readonly surplus_received: Quantity,
  // The date of the oldest unit that hasn't arrived, and of the oldest that is open.
  pub readonly waiting_since: Moment?,
  pub readonly open_since: Moment?,
  // Whole hours since `waiting_since`.
  pub readonly hours_waited: Int?,
  pub readonly alert: List<Text>,
}
  claim @requested == @received + @traveling + @declined + @withdrawn + @open
  claim @open == 0 or @spare_traveling == 0
  claim @to_send <= @open
  claim @at_risk <= @traveling

pub Balance is Json { writes_null = true }

const micros_per_hour = 3_600_000_000

pub fn whole_hours(since: Moment, now: Moment) -> Int {
  (now - since).micros().floor_div(micros_per_hour)
}

// This and `balance_of` aren't methods, since the library exports Balance and not Account.
pub spec fn is_balance_of(
  row: Balance,
  account: Account,
  escalations: [Escalation],
  now: Moment,
) -> Bool {
  need = account.need
  row.has_amounts_of(account)
    and is_oldest(row.waiting_since, need.lots, :lacking)
    and is_oldest(row.open_since, need.lots, :open)
    and row.has_whole_hours_until(now)
    and row.has_alerts_for(need, escalations, now)
}

spec fn Balance.has_amounts_of(self, account: Account) -> Bool {
  need = account.need
  @requested == need.requested
    and @received == need.received
    and @declined == need.declined
    and @withdrawn == need.withdrawn
    and @open == max(need.lacking() - need.on_the_way(), 0)
    and @to_send == need.lots.units(:only(:approved))
    and @traveling + @spare_traveling == need.on_the_way()
    and @lost == account.lost
    and @surplus_received == need.surplus
}

spec fn is_oldest(oldest: Moment?, lots: Lots, group: Group) -> Bool {
  since = oldest else return lots.units(group) == 0
  lots.units(group) > 0
    and every date: Int { (lots.by(group, date) > 0) == (since.micros() <= date) }
}

spec fn Balance.has_whole_hours_until(self, now: Moment) -> Bool {
  since = @waiting_since else return @hours_waited is none
  @hours_waited is some(hours) and is_whole_hours(hours, since, now)
}

pub spec fn is_whole_hours(hours: Int, since: Moment, now: Moment) -> Bool {
  hours * 60 * 60 * 1_000_000 <= now.micros() - since.micros() < (hours + 1) * 60 * 60 * 1_000_000
}

// A person is alerted exactly when something that was asked for that long ago hasn't arrived.
spec fn Balance.has_alerts_for(self, need: Need, escalations: [Escalation], now: Moment) -> Bool {
  every person: Text {
    @alert.has(person) == any rule in escalations {
      rule.alert == person
        and (rule.sites.is_empty() or rule.sites.has(@site))
        and (rule.items.is_empty() or rule.items.has(@item))
        and need.lacking_by(now.micros() - rule.after_hours * 60 * 60 * 1_000_000) > 0
    }
  }
}

// `on_time` is the part of the goods on their way, spare or not, that isn't overdue.
pub fn balance_of(
  site: Str,
  item: Str,
  account: Account,
  on_time: Quantity,
  escalations: [Escalation],
  now: Moment,
) -> Balance {
  proved require on_time <= account.need.on_the_way()
  claim result.site == site and result.item == item
  claim is_balance_of(result, account, escalations, now)
  claim result.open + result.at_risk == max(account.need.lacking() - on_time, 0)

  lots = account.need.lots
  waiting_since = lots.oldest(:lacking)
  hours_waited = waiting_since.map(since => whole_hours(since, now))
  Balance {
    site,
    item,
    requested: account.need.requested,
    received: account.need.received,
    traveling: lots.total(:traveling),
    at_risk: max(lots.total(:traveling) - on_time, 0),
    declined: account.need.declined,
    withdrawn: account.need.withdrawn,
    open: lots.total(:open),
    to_send: lots.total(:only(:approved)),
    lost: account.lost,
    spare_traveling: account.need.spare_total(),
    surplus_received: account.need.surplus,
    waiting_since,
    open_since: lots.oldest(:open),
    hours_waited,
    alert: if hours_waited is some(hours) {
      people_to_alert(escalations, site, item, hours)
    } else {
      []
    },
  }
}

// What the site is short of on the ground.
pub fn Balance.lacking(self) -> Quantity { @traveling + @open }

fn should_alert(rule: Escalation, site: Str, item: Str, hours_waited: Int) -> Bool {
  hours_waited >= rule.after_hours
    and (rule.sites.is_empty() or rule.sites.has(site))
    and (rule.items.is_empty() or rule.items.has(item))
}

// Names each person once, in the order of the setup.
fn people_to_alert(
  escalations: [Escalation],
  site: Str,
  item: Str,
  hours_waited: Int,
) -> List<Text> {
  claim every person: Text {
    result.has(person) == any rule in escalations {
      rule.alert == person and should_alert(rule, site, item, hours_waited)
    }
  }

  var people = List<Text>()
  for rule in escalations {
    if should_alert(rule, site, item, hours_waited) { people.push_unique(rule.alert) }
  }

  people
}
