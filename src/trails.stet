// Follows one document through the history, to find where its texts have gone.
import ./documents { Name, StoredText, Version }
import ./history { Delivery, Entry }
import ./store { Store }

// The text that the revision at this position left the document with.
pub data Wording { position: Size, text: StoredText }

// A package that leaves its customer's copy with the document.
pub data Shipment {
  delivery: Delivery,
  version: Version,
  is_change: Bool,  // from their last confirmed package, so that even an update has to carry it
}

pub data Trail {
  id: Name,
  current: Version? = none,
  wordings: List<Wording> = [],
  shipments: Map<Size, Shipment> = Map(),  // by position, in the order they were cut
  confirmed: Map<Name, Version> = Map(),   // what each customer's last confirmed package left
}

pub fn Trail.of(store: Store, id: Name) -> Trail {
  var trail = Trail { id }
  store.read_history((position, entry) => trail.take_in(position, entry))
  trail
}

fn Trail.take_in(edit self, position: Size, entry: Entry) {
  match entry.event {
    :revised(revision) => if revision.id == @id {
      @current = revision.after
      if revision.after is some(after) { @wordings.push(Wording { position, text: after.text }) }
    }
    :sealed(delivery) => if delivery.entitlement.view(@current) is some(version) {
      is_held = @confirmed.get(delivery.customer) is some(held) and held.reads_like(version)
      @shipments[position] = Shipment { delivery, version, is_change: not is_held }
    }
    :confirmed(delivery) => if @shipments.get(delivery.position) is some(shipment) {
      @confirmed[delivery.customer] = shipment.version
    } else {
      _ = @confirmed.swap_remove(delivery.customer)
    }
    :licensed(_) | :erased(_) => {}
  }
}
