// Follows one document through the history, to find where its texts have gone.
import ./documents { Name, StoredText, Version }
import ./history { Delivery, Entry, Reversal }
import ./meaning {
  confirmations_look_back, is_well_formed, version_after, version_confirmed, version_left_by,
}
import ./store { Store, reads_agree }

// The text that the revision at this position left the document with.
pub data Wording { position: Size, text: StoredText }

// A package that leaves its customer's copy with the document.
pub data Shipment {
  delivery: Delivery,
  version: Version,
  is_change: Bool,  // from their last confirmed package, so that even an update has to carry it
}

pub data Trail {
  id: Name,
  current: Version? = none,
  wordings: List<Wording> = [],
  shipments: Map<Size, Shipment> = Map(),  // by position, in the order they were cut
  confirmed: Map<Name, Version> = Map(),   // what each customer's last confirmed package left
}

pub spec fn is_wording(history: [Entry], id: Name, wording: Wording) -> Bool {
  history.get(wording.position)?.event is some(:revised(revision))
    and revision.id == id
    and revision.after?.text == wording.text
}

// The package that's sealed at this position has to carry the document, even if it's an update.
pub spec fn is_change(history: [Entry], position: Size, id: Name) -> Bool {
  history.get(position)?.event is some(:sealed(delivery))
    and version_left_by(history, position, id) is some(due)
    and not (version_confirmed(history, position, delivery.customer, id) is some(held)
      and held.reads_like(due))
}

spec fn Trail.knows_changes(self, history: [Entry], count: Size) -> Bool {
  opaque

  (every customer: Name {
    @confirmed.get(customer) == version_confirmed(history, count, customer, @id)
  })
    and every position, shipment in @shipments {
      shipment.is_change == is_change(history, position, @id)
    }
}

// It's right for the history's first `count` entries.
pub spec fn Trail.has_taken_in(self, history: [Entry], count: Int) -> Bool {
  0 <= count <= history.size
    and @current == version_after(history[..count], @id)
    and (if is_well_formed(history) and Size.of(count) is some(size) {
      @knows_changes(history, size)
    })
    and (every wording: Wording {
      @wordings.has(wording) == (wording.position < count and is_wording(history, @id, wording))
    })
    and every position: Size {
      if @shipments.get(position) is some(shipment) {
        position < count
          and history[position].event == :sealed(shipment.delivery)
          and version_left_by(history, position, @id) == shipment.version
      } else {
        position >= count or version_left_by(history, position, @id) is none
      }
    }
}

pub fn Trail.of(store: Store, id: Name) -> Trail {
  claim if succeeds { result.id == id }
  claim every history: List<Entry> {
    if succeeds and store.holds(history) and reads_agree(history) {
      result.has_taken_in(history, history.size)
    }
  }

  var trail = Trail { id }
  for number in 0..store.segment_count() {
    invariant every history: List<Entry> {
      if store.holds(history) and reads_agree(history) {
        trail.has_taken_in(history, store.boundary(history, number))
      }
    }

    trail.take_in_all(store.start_of(number), store.entries_of(number))
  }

  trail
}

fn Trail.take_in_all(edit self, start: Size, entries: [Entry]) {
  claim @id == old @id
  claim every history: List<Entry> {
    if (old self).has_taken_in(history, start)
        and start + entries.size <= history.size
        and entries == history[start..start + entries.size] {
      @has_taken_in(history, start + entries.size)
    }
  }

  for offset, entry in entries { @take_in(start + offset, entry) }
}

fn Trail.take_in(edit self, position: Size, entry: Entry) {
  claim @id == old @id
  claim every history: List<Entry> {
    if (old self).has_taken_in(history, position) and history.get(position) == entry {
      @has_taken_in(history, position + 1)
    }
  } by {
    if is_well_formed(history) { confirmations_look_back(history) }
  }

  match entry.event {
    :revised(revision) => if revision.id == @id {
      @current = revision.after
      if revision.after is some(after) { @wordings.push(Wording { position, text: after.text }) }
    }
    :sealed(delivery) => if delivery.entitlement.view(@current) is some(version) {
      is_held = @confirmed.get(delivery.customer) is some(held) and held.reads_like(version)
      @shipments[position] = Shipment { delivery, version, is_change: not is_held }
    }
    :confirmed(delivery) | :reversed(Reversal { delivery, .. }) => {
      if @shipments.get(delivery.position) is some(shipment) {
        @confirmed[delivery.customer] = shipment.version
      } else {
        _ = @confirmed.swap_remove(delivery.customer)
      }
    }
    :licensed(_) | :erased(_) => {}
  }
}
