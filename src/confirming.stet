// Moves a customer's last confirmed package forward, or back.
import ./deliveries { is_the_package }
import ./documents { Name }
import ./erasures { holds_from }
import ./history { Delivery, Entry, Event, Reversal }
import ./instants { Instant }
import ./meaning { confirmed_number, is_true_reversal, last_confirmed }
import ./store { Store, reads_agree }

// Records that the customer has applied the package, so that later cuts start from it.
pub fn confirm(edit store: Store, customer: Name, number: Size, at: Instant, goes_back: Bool) {
  // Only the package that's named is confirmed, and only if it was sealed.
  claim before Store.append(_, entry) {
    entry.event is :confirmed(delivery) | :reversed(Reversal { delivery, .. })
      and is_the_package(delivery, old store, customer, number)
  }

  claim every saved: List<Entry> {
    if succeeds and (old store).is_opened_on(saved) and reads_agree(saved) { store.is_sound(saved) }
  }

  // That package is then the one that the next update starts from.
  claim every saved: List<Entry> {
    if succeeds and (old store).is_opened_on(saved) and reads_agree(saved) {
      last_confirmed(saved + store.appended, customer)?.number == number
    }
  }

  // It moves only in the direction that was asked for, by one entry, and a repeat records nothing.
  claim every saved: List<Entry> {
    if succeeds and (old store).is_opened_on(saved) and reads_agree(saved) {
      last = confirmed_number(saved, customer)
      (if goes_back { number <= last } else { number >= last })
        and store.appended.size == if number == last { 0 } else { 1 }
    }
  }

  if store.ledger().account(customer).confirmed?.number == number { return }
  delivery = deliveries.find(store, customer, number)
  event: Event = if goes_back {
    :reversed(reversal_to(store, delivery))
  } else {
    :confirmed(delivery)
  }

  store.append(Entry { at, event })
}

// A customer who was cleared by a later confirmation may be a holder after all.
fn reversal_to(store: Store, delivery: Delivery) -> Reversal {
  claim if succeeds { result.delivery == delivery }
  claim every history: List<Entry> {
    if succeeds and store.holds(history) and reads_agree(history) {
      is_true_reversal(history, result)
    }
  }

  Reversal { delivery, holds: holds_from(delivery.package(), store.read_erasures()) }
}
