// A slow model of one site's need for one item, which follows each unit by itself. It calls none of
// the library's code, and need_model_agreement.tests compares the two.
import ./balance { Balance }
import ./samples { day }

// A declined unit may still be restated or approved, and a dropped one may not.
type State = aboard(Int) | approved | undecided | declined | dropped | received | withdrawn

data Unit { day: Int, state: State }

// Each `batch` of a truck's goods is worth `worth` units.
pub data Truck {
  batch: Int = 1,
  worth: Int = 1,
  sent: Int,
  arrived: Int = 0,
  lost: Int = 0,
  diverted: Int = 0,
}

pub data NeedModel { units: List<Unit> = [], trucks: List<Truck> = [], surplus: Int = 0 }

pub fn Truck.goods_aboard(self) -> Int { @sent - @arrived - @lost - @diverted }

fn Truck.units(self) -> Int {
  (@arrived + @goods_aboard()) * @worth / @batch - @arrived * @worth / @batch
}

// What is lost is rounded as if nothing had been diverted.
fn Truck.lost_units(self) -> Int { @sent * @worth / @batch - (@sent - @lost) * @worth / @batch }

fn is_lacking(state: State) -> Bool { state is :aboard(_) | :approved | :undecided }
fn is_open(state: State) -> Bool { state is :approved | :undecided }

fn seniority(unit: Unit) -> (Int, Int) {
  (
    unit.day,
    match unit.state {
      :aboard(truck) => truck
      :approved => 1000
      else => 1001
    },
  )
}

fn NeedModel.number(self, is_chosen: fn(State) -> Bool) -> Int {
  @units.count(unit => is_chosen(unit.state))
}

fn NeedModel.first_day(self, is_chosen: fn(State) -> Bool) -> Moment? {
  @units.filter(unit => is_chosen(unit.state)).map(unit => day(unit.day)).min()
}

fn NeedModel.spare(self, truck: Int) -> Int {
  @trucks[truck].units() - @number(state => state == :aboard(truck))
}

type End = oldest | newest

// Changes one unit, and returns false if there's none to change.
fn NeedModel.change(edit self, end: End, to: State, is_chosen: fn(State) -> Bool) -> Bool {
  var chosen = List<Int>()
  for at, unit in @units {
    if is_chosen(unit.state) { chosen.push(at) }
  }

  chosen.sort_by(at => seniority(@units[at]))
  at = (if end is :oldest { chosen.first() } else { chosen.last() }) else return false
  @units[at].state = to
  true
}

fn NeedModel.close(edit self, end: End, to: State) -> Bool {
  if @change(end, to, is_lacking) { return true }
  _ = @change(:newest, :dropped, state => state is :declined)
  false
}

fn NeedModel.assign_spare(edit self) {
  for truck in 0..@trucks.size {
    for _ in 0..@spare(truck) {
      _ = @change(:oldest, :aboard(truck), state => state is :approved)
        or @change(:oldest, :aboard(truck), state => state is :undecided)
    }
  }
}

pub fn NeedModel.request(edit self, today: Int, units: Int) {
  for _ in 0..units { @units.push(Unit { day: today, state: :undecided }) }
  @assign_spare()
}

// The site may be short of up to `left_out` more than `total`.
pub fn NeedModel.count(edit self, today: Int, total: Int, left_out: Int = 0) {
  while @outstanding() > total + left_out {
    _ = @change(:newest, :dropped, state => state is :declined) or @close(:newest, :withdrawn)
  }

  while @number(is_lacking) < total {
    if not @change(:oldest, :undecided, state => state is :declined) {
      @units.push(Unit { day: today, state: :undecided })
    }
  }

  @assign_spare()
}

// This and the next two return how many units there were to decide on.
pub fn NeedModel.approve(edit self, units: Int) -> Int {
  var matched = 0
  for _ in 0..units {
    found = @change(:oldest, :approved, state => state is :undecided)
      or @change(:oldest, :approved, state => state is :declined)
    if found { matched += 1 }
  }

  @assign_spare()
  matched
}

pub fn NeedModel.decline(edit self, units: Int) -> Int {
  var matched = 0
  for _ in 0..units {
    found = @change(:newest, :declined, state => state is :undecided)
      or @change(:newest, :declined, state => state is :approved)
    if found { matched += 1 }
  }

  matched
}

pub fn NeedModel.withdraw(edit self, units: Int) -> Int {
  var matched = 0
  for _ in 0..units {
    if @close(:newest, :withdrawn) { matched += 1 }
  }

  @assign_spare()
  matched
}

// Returns how many of the truck's units nobody is waiting for.
pub fn NeedModel.dispatch(edit self, truck: Truck) -> Int {
  @trucks.push(truck)
  @assign_spare()
  @spare(@trucks.size - 1)
}

pub fn NeedModel.settle(edit self, is_loss: Bool, truck: Int, goods: Int) {
  before = @trucks[truck].units()
  if is_loss { @trucks[truck].lost += goods } else { @trucks[truck].arrived += goods }
  for _ in 0..before - @trucks[truck].units() {
    if is_loss {
      if @spare(truck) < 0 {
        _ = @change(:newest, :approved, state => state == :aboard(truck))
      }
    } else if not @change(:oldest, :received, state => state == :aboard(truck)) {
      if not @close(:oldest, :received) { @surplus += 1 }
    }
  }

  @assign_spare()
}

// Returns how many more of the truck's units nobody is waiting for.
pub fn NeedModel.recover(edit self, truck: Int, goods: Int) -> Int {
  spare_before = @spare(truck)
  @trucks[truck].lost -= goods
  @assign_spare()
  @spare(truck) - spare_before
}

// Empties a truck into a new one, which it returns.
pub fn NeedModel.divert(edit self, truck: Int) -> Truck {
  edit emptied = @trucks[truck]
  filled = Truck { batch: emptied.batch, worth: emptied.worth, sent: emptied.goods_aboard() }
  emptied.diverted += filled.sent
  for edit unit in @units {
    if unit.state == :aboard(truck) { unit.state = :approved }
  }

  @assign_spare()
  filled
}

// Nothing was ever asked for, and not one whole unit was sent.
pub fn NeedModel.is_blank(self) -> Bool {
  @units.is_empty() and @trucks.all(truck => truck.sent * truck.worth < truck.batch)
}

pub fn NeedModel.lacking(self) -> Int { @number(is_lacking) }
pub fn NeedModel.traveling(self) -> Int { @number(state => state is :aboard(_)) }
pub fn NeedModel.undecided(self) -> Int { @number(state => state is :undecided) }

// What is left to deliver or to restate.
pub fn NeedModel.outstanding(self) -> Int {
  @number(state => is_lacking(state) or state is :declined)
}

pub fn NeedModel.lacks_unit_from(self, time: Moment) -> Bool {
  @units.any(unit => is_lacking(unit.state) and day(unit.day) == time)
}

pub fn NeedModel.has_waited(self, today: Int, days: Int) -> Bool {
  @units.any(unit => is_lacking(unit.state) and today - unit.day >= days)
}

pub fn NeedModel.expect_amounts_and_dates(self, row: Balance) {
  expect row.requested == @units.size
  expect row.received == @number(state => state is :received)
  expect row.traveling == @number(state => state is :aboard(_))
  expect row.declined == @number(state => state is :declined | :dropped)
  expect row.withdrawn == @number(state => state is :withdrawn)
  expect row.open == @number(is_open)
  expect row.to_send == @number(state => state is :approved)
  expect row.traveling + row.spare_traveling == @trucks.sum(truck => truck.units())
  expect (row.lost, row.surplus_received) == (@trucks.sum(truck => truck.lost_units()), @surplus)
  expect row.waiting_since == @first_day(is_lacking)
  expect row.open_since == @first_day(is_open)
}
