// Finds a package that has been sealed: first its entry in the history, and from that its file.
import json
import ./documents { Name }
import ./file_names { path_of }
import ./history { Delivery, Entry }
import ./meaning { numbers_are_in_order, sealings }
import ./packages { SealedFile }
import ./problems { Refused }
import ./store { Store, reads_agree }

pub spec fn is_the_package(delivery: Delivery, store: Store, customer: Name, number: Size) -> Bool {
  every saved: List<Entry> {
    if store.is_opened_on(saved) and reads_agree(saved) {
      delivery.customer == customer
        and delivery.number == number
        and any entry in saved { entry.event == :sealed(delivery) }
    }
  }
}

pub fn find(store: Store, customer: Name, number: Size) -> Delivery {
  claim if succeeds { is_the_package(result, store, customer, number) }

  prove every saved: List<Entry> {
    if store.is_opened_on(saved) {
      every index, position in sealings(saved, customer) {
        saved.get(position)?.event is some(:sealed(delivery))
          and delivery.customer == customer
          and delivery.number == index + 1
      }
    }
  } by {
    numbers_are_in_order(saved, customer)
  }

  position = store.ledger().account(customer).deliveries.get(number - 1)
    else fail Refused { reason: "{json.quote(customer)} has no package {number}" }

  :sealed(delivery) =
    store.entry_at(position).event else panic("an account lists only sealed entries")
  delivery
}

// Fails unless the file has exactly the bytes that were sealed.
pub fn open_package(store: Store, delivery: Delivery) -> SealedFile {
  claim if succeeds { result.seal == delivery.seal }

  file = SealedFile.open(store.home.open_file(path_of(:packages, delivery.file)))
  if file.seal != delivery.seal { fail file.damage("it isn't the package that was sealed") }
  file
}
