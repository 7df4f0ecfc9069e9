// The notices that an entry can get, and how each is worded.
import json { Json }
import ./account { Decision }
import ./lots { Quantity }

// Something that the officer should know about an entry that was accepted.
pub data Notice { entry: Text, message: Text }

pub Notice is Json

// What a notice points out.
pub type Concern =
  | logged_again
  | may_repeat(earlier: Str)
  | count_is_minimum(item: Str, counted: Quantity, left_out: Str)
  | lowered_while_traveling(item: Str, lowered: Quantity, traveling: Quantity)
  | decline_undone(item: Str, units: Quantity)
  | too_few(site: Str, item: Str, decision: Decision, found: Quantity, listed: Quantity)
  | rounded_down(item: Str, goods: Quantity, wanted: Str, units: Quantity)
  | sent_spare(site: Str, item: Str, units: Quantity)
  | nothing_to_delay(shipment: Str)

pub fn Concern.message(self) -> Text {
  match self {
    :logged_again => "was logged again, and counts once"
    :may_repeat(earlier) => "may repeat {earlier}, but counts as an added need"
    :count_is_minimum(item, counted, left_out) =>
      "leaves out the request for {left_out}, so {counted} {item} is a minimum"
    :lowered_while_traveling(item, lowered, traveling) =>
      "lowers {item} by {lowered} while {traveling} were traveling; check that none had arrived"
    :decline_undone(item, units) => "approves {units} {item} that had been declined"
    :too_few(site, item, decision, found, listed) =>
      "{site} had only {found} of {listed} {item} to {decision.name}"
    :rounded_down(item, goods, wanted, units) =>
      "{goods} {item} in place of {wanted} is rounded down to {units} {wanted}"
    :sent_spare(site, item, units) => "sent {units} {item} more than was open at {site}"
    :nothing_to_delay(id) => "changes nothing, since nothing of {id} is still on the way"
  }
}
