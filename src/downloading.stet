// Copies a sealed package out of the store.
import io
import json
import ./deliveries { is_the_package, open_package }
import ./documents { Name }
import ./history { Entry }
import ./meaning { is_recalled }
import ./problems { Refused }
import ./store as stores

// Writes to standard output if `out` is none.
pub fn download(folder: Path, customer: Name, number: Size, out: Path?) {
  // Nothing goes out until a file has been found to have the seal that the history has for it.
  claim before io.save_or_print(_, _) {
    any open_package(store, delivery) returned _ {
      is_the_package(delivery, store, customer, number)
    }
  }

  // A package that has been recalled is never even opened.
  claim before open_package(store, delivery) {
    every saved: List<Entry> {
      if store.holds(saved) { not is_recalled(saved, delivery.package()) }
    }
  }

  file = stores.inspect(folder, store => {
    if out is some(path) and io.is_within(path, folder) {
      fail Refused { reason: "{path} is inside the store" }
    }

    delivery = deliveries.find(store, customer, number)
    if store.ledger().erasures.is_recalled(delivery.package()) {
      fail Refused { reason: "package {number} of {json.quote(customer)} has been recalled" }
    }

    open_package(store, delivery)
  })

  io.save_or_print(out, add => file.copy_to(add))
}
