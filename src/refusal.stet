// Why an entry of the log is refused, and how that is worded.
import ./lots { Quantity }
import ./setup { Problem }

// An entry that can't be true, or can't be understood.
pub data Refused { entry: Text, reason: Reason }

pub type Reason =
  | bad_goods(Problem)
  | id_reused
  | unknown_shipment(Text)
  | already_settled(Text)
  | already_diverted(Text)
  | already_bound_for(shipment: Text, site: Text)
  | not_aboard(item: Text, aboard: Quantity)
  | nothing_lost(Text)
  | not_lost(item: Text, lost: Quantity)
  | due_too_early

pub Refused is Shown {
  fn text(self) -> Text {
    "entry '{@entry}': " + match @reason {
      :bad_goods(problem) => "{problem}"
      :id_reused => "a different entry has the same id"
      :unknown_shipment(id) => "no shipment '{id}' had been dispatched by then"
      :already_settled(id) => "all of shipment '{id}' had already arrived or been lost"
      :already_diverted(id) => "shipment '{id}' had been diverted, and had nothing left on the way"
      :already_bound_for(id, site) => "shipment '{id}' was already for '{site}'"
      :not_aboard(item, aboard) => "the shipment had only {aboard} of '{item}' on the way"
      :nothing_lost(id) => "shipment '{id}' had no lost goods to recover"
      :not_lost(item, lost) => "the shipment had only {lost} of '{item}' still lost"
      :due_too_early => "its 'due' is before its 'at'"
    }
  }
}
