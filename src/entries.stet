// The entries of the log, and their form as lines of JSON.
import format
import json { Json }
import ./setup { Goods, Name }

// `at` is when the thing happened, and not when it was reported: for a count, when it was made.
pub data Entry { id: Name, at: Moment, event: format.Flat<Event> }

pub type Event =
  | request(SiteGoods)     // the site needs these on top of what it has asked for
  | count(SiteGoods)       // the site is short of these in all, whatever is on its way
  | approval(SiteGoods)    // the agency will send these
  | decline(SiteGoods)     // the agency won't
  | withdrawal(SiteGoods)  // the site no longer needs these
  | dispatch(Dispatch)     // a shipment has left, and the entry's id names it
  | receipt(Settlement)    // goods of a shipment have arrived
  | loss(Settlement)       // goods of a shipment never will
  | recovery(Settlement)   // goods that were logged as lost are on their way again
  | delay(Delay)           // a shipment is now due at another time, earlier or later
  | diversion(Diversion)   // the rest of a shipment goes to another site, under the entry's id

pub data SiteGoods { site: Text, goods: Goods }

// `in_place_of` gives, for a wanted item, the substitutes that were sent for it. Without `due`, the
// site's route says when the shipment is due.
pub data Dispatch {
  site: Text,
  goods: Goods? = none,
  in_place_of: Map<Text, Goods> = Map(),
  due: Moment? = none,
} where goods is not none or in_place_of.size > 0, "a dispatch needs goods or in_place_of"

// Without `goods`, it's about everything in the shipment that is still on its way, or for a
// recovery, still lost.
pub data Settlement { shipment: Text, goods: Goods? = none }

pub data Delay { shipment: Text, due: Moment }

// Without `due`, the new site's route says when the new shipment is due.
pub data Diversion { shipment: Text, site: Text, due: Moment? = none }

pub Entry is Json
pub Event is Json { tag = :member("type") }
pub Settlement is Json { null_is_none = false }

pub fn Settlement.lists_only_zeros(self) -> Bool {
  @goods is some(goods) and goods.all((_, quantity) => quantity == 0)
}

pub fn Entry.new(id: Name, at: Moment, event: Event) -> Entry {
  Entry { id, at, event: format.Flat(event) }
}

pub data BadLine { number: Int, reason: Text }

pub BadLine is Shown {
  fn text(self) -> Text { "line {@number}: {@reason}" }
}

// Reads a log with an entry on each line. An unknown field is refused, since a misspelled "goods"
// would otherwise turn a partial receipt into a full one.
pub fn parse_log(text: Str) -> List<Entry> {
  var log = List<Entry>()
  for index, line in text.lines() {
    if line.is_blank() { continue }
    entry = json.decode_strict<Entry>(line) catch e {
      // The decoder sees only this line, and some of its messages call it the first.
      fail BadLine { number: index + 1, reason: "{e}".trim_prefix("line 1: ") }
    }

    log.push(entry)
  }

  log
}
