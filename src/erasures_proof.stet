// The proof that Erasures, which each entry works out from those before, gives the answers that
// you'd get by going through the whole history.
part of erasures

pub spec fn Erasures.has_hold(self, customer: Name, first: Int, id: Name) -> Bool {
  @holds.get(customer) is some(holds)
    and any hold in holds { hold.id == id and hold.number >= first }
}

pub spec fn Erasures.has_mark(self, id: Name, position: Int) -> Bool {
  @marks.get(id) is some(marks) and any mark in marks { mark.position == position }
}

pub spec fn Erasures.sum_up(self, history: [Entry]) -> Bool {
  opaque

  (every id: Name, position: Size, digest: Digest {
    @has_text(id, position, digest) == is_erased(history, id, position, digest)
  })
    and (every position, entry in history {
      if entry.event is :erased(erasure) { @has_mark(erasure.id, position) }
    })
    and (every package: PackageId { @is_recalled(package) == is_recalled(history, package) })
    and every customer: Name, first: Size, id: Name {
      @has_hold(customer, first, id)
        == is_exposed(history, customer, max(first, confirmed_number(history, customer)), id)
    }
}

// These are the ledger's, with its next event taken in.
pub spec fn Erasures.follow(self, ledger: Ledger, event: Event) -> Bool {
  opaque

  earlier = ledger.erasures
  (every id: Name, position: Size, digest: Digest {
    is_reached = event is :erased(erasure) and erasure.id == id and erasure.kept != digest
    @has_text(id, position, digest)
      == (earlier.has_text(id, position, digest) or (position < ledger.size and is_reached))
  })
    and (every id: Name, position: Int {
      is_new = position == ledger.size and event is :erased(erasure) and erasure.id == id
      @has_mark(id, position) == (earlier.has_mark(id, position) or is_new)
    })
    and (every package: PackageId {
      @is_recalled(package)
        == (earlier.is_recalled(package)
          or (event is :erased(erasure) and erasure.recalled.has(package)))
    })
    and (if event is :confirmed(delivery) {
      delivery.number >= ledger.confirmed_number(delivery.customer)
    })
    and every customer: Name, first: Size, id: Name {
      @has_hold(customer, first, id) == match event {
        :erased(erasure) if erasure.id == id => earlier.has_hold(customer, first, id)
          or erasure.exposes(customer, max(first, ledger.confirmed_number(customer)))
        :confirmed(delivery) if delivery.customer == customer =>
          earlier.has_hold(customer, max(first, delivery.number), id)
        :reversed(Reversal { delivery, holds }) if delivery.customer == customer =>
          holds.any(hold => hold.id == id and hold.number >= first)
        else => earlier.has_hold(customer, first, id)
      }
    }
}

pub proof fn erasures_keep_up(ledger: Ledger, later: Erasures, history: [Entry], entry: Entry) {
  require ledger.sums_up(history), later.follow(ledger, entry.event)
  require if entry.event is :reversed(reversal) { is_true_reversal(history, reversal) }
  claim later.sum_up(history + [entry])
}

pub proof fn holds_are_true(erasures: Erasures, history: [Entry], customer: Name, id: Name) {
  require erasures.sum_up(history), is_well_formed(history)
  claim erasures.has_hold(customer, 0, id) == is_holder(history, customer, id)

  exposures_are_true(history, customer, confirmed_number(history, customer), id)
}
