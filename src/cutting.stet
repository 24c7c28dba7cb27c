// Cuts a customer's next package: plans it from the history, writes its file and records its seal.
import json { Json }
import ./comparison { Change, Comparison, Span, are_exact, are_licensed, skipping_changes_nothing }
import ./documents { Name }
import ./file_names { Subfolder, path_of }
import ./history { Delivery, Entry, Totals }
import ./instants { Instant }
import ./licenses { Entitlement }
import ./meaning {
  confirmed_is_true, is_true_to, is_well_formed, last_confirmed, license_in, sealed_stays_true,
  sealings,
}
import ./packages { Base, Header, Seal }
import ./plans { Plan, are_totals, full_copy_size, total }
import ./store { Store, reads_agree }
import ./summaries { are_beside_the_point }
import ./texts { TextReader }

pub type Kind = full | update

pub data CutReport is Json {
  customer: Name,
  number: Size,
  kind: Kind,
  added: Size,
  replaced: Size,
  removed: Size,
  segments_read: Size,
  segments: Size,
  seal: Seal,
}

// Seals the customer's next package. Its cutoff is the end of the history, at the time given.
pub fn cut(edit store: Store, customer: Name, cutoff: Instant, wants_full: Bool) -> CutReport {
  // A text that the customer's license doesn't allow at the cutoff is never even read.
  claim before TextReader.read(_, version) {
    (old store).ledger().accounts.get(customer) is some(account)
      and any grant in account.grants { grant.allows(version, cutoff) }
  }

  // The package leads from the customer's last confirmed delivery, or from nothing, to just what
  // their latest license allows at the cutoff.
  claim before write_package(_, _, plan, _) {
    plan.header.customer == customer and plan.header.cutoff == cutoff and every saved: List<Entry> {
      if (old store).is_opened_on(saved) and reads_agree(saved) {
        now = Entitlement { grants: license_in(saved, customer), cutoff }
        plan.is_exact(saved, last_confirmed(saved, customer), now)
      }
    }
  }

  // Its number is a new one, even after going back, so no copy finds it outdated.
  claim before write_package(_, _, plan, _) {
    every saved: List<Entry> {
      if (old store).is_opened_on(saved) {
        plan.header.number == sealings(saved, customer).size + 1
      }
    }
  }

  // It carries the store's name.
  claim before write_package(_, _, plan, _) { plan.header.store == (old store).name() }

  // Its header has the true number of documents, and an update is never larger than a full copy.
  claim before write_package(_, _, plan, _) {
    every saved: List<Entry> {
      if (old store).is_opened_on(saved) and reads_agree(saved) {
        now = Entitlement { grants: license_in(saved, customer), cutoff }
        plan.header.documents == total(:documents, saved, now)
          and (plan.header.base is none or plan.size() <= full_copy_size(plan.header, saved, now))
      }
    }
  }

  // Nor is an update passed over, unless it's larger or a full copy was asked for.
  claim before plan_full_copy(_, _, _, _) {
    wants_full
      or (old store).ledger().accounts.get(customer)?.confirmed is none
      or Plan.is_larger_than_full_copy returned true
  }

  // It reads segments only to compare, and at most once for an update and once for a full copy.
  claim never uses Store.load except [compare]
  claim compare.calls.size <= 2

  // It never goes in the file of a package that has been sealed.
  claim before write_package(_, file, _, _) {
    every saved: List<Entry> {
      if (old store).is_opened_on(saved) {
        every entry in saved {
          if entry.event is :sealed(earlier) { earlier.file != file }
        }
      }
    }
  }

  // What it records for later cuts to start from is true.
  claim every saved: List<Entry> {
    if succeeds and (old store).is_opened_on(saved) and reads_agree(saved) { store.is_sound(saved) }
  }

  store.ledger().check_time(cutoff)
  account = store.ledger().account(customer)
  entitlement = Entitlement { grants: account.grants, cutoff }
  number = account.deliveries.size + 1
  header = Header { store: store.name(), customer, number, cutoff, documents: 0, base: none }
  var segments_read = Set<Size>()
  base = if wants_full { none } else { account.confirmed }
  prove every saved: List<Entry> {
    if store.is_opened_on(saved) and base is some(last) { is_true_to(saved, last) }
  } by {
    confirmed_is_true(saved, customer)
  }

  plan = plan_smaller(store, header, base, entitlement, edit segments_read)

  file = store.ledger().package_files
  prove every saved: List<Entry> {
    every index, entry in saved {
      if store.is_opened_on(saved) and entry.event is :sealed(earlier) { earlier.file < file }
    }
  } by {
    if entry.event is :sealed(earlier) { sealed_stays_true(saved, index, earlier) }
  }

  seal = write_package(store, file, plan, entitlement)
  position = store.ledger().size
  delivery = Delivery { customer, number, position, entitlement, totals: plan.totals, file, seal }

  store.append(Entry { at: cutoff, event: :sealed(delivery) })

  CutReport {
    customer,
    number,
    kind: if plan.header.base is none { :full } else { :update },
    added: plan.changes.count(change => change.action is :add(_)),
    replaced: plan.changes.count(change => change.action is :replace(_, _)),
    removed: plan.changes.count(change => change.action is :remove(_)),
    segments_read: segments_read.size,
    segments: store.segment_count(),
    seal,
  }
}

// Plans an update from the base, unless there's none or a full copy is smaller.
fn plan_smaller(
  store: Store,
  header: Header,
  base: Delivery?,
  now: Entitlement,
  edit segments_read: Set<Size>,
) -> Plan {
  proved require header.base is none

  claim if succeeds { are_licensed(result.changes, now) }
  claim if succeeds {
    result.header.store == header.store
      and result.header.customer == header.customer
      and result.header.cutoff == header.cutoff
  }

  claim every history: List<Entry> {
    if succeeds and store.is_opened_on(history) and reads_agree(history) {
      result.is_exact(history, base, now)
        and if base is none or (base is some(last) and is_true_to(history, last)) {
          are_totals(result.totals, history, now)
            and result.header.documents == result.totals.documents
            and (result.header.base is none
              or result.size() <= full_copy_size(result.header, history, now))
        }
    }
  }

  if base is some(last) {
    span = Span { then: last.entitlement, since: last.position, now }
    update_header = Header { ..header, base: Base { number: last.number, seal: last.seal } }
    update = Plan(update_header, last.totals, compare(store, span, edit segments_read))
    if not update.is_larger_than_full_copy() { return update }
  }

  plan_full_copy(store, header, now, edit segments_read)
}

// A full copy is the update for a customer who was entitled to nothing.
fn plan_full_copy(
  store: Store,
  header: Header,
  now: Entitlement,
  edit segments_read: Set<Size>,
) -> Plan {
  claim if succeeds { are_licensed(result.changes, now) }

  span = Span { then: Entitlement { ..now, grants: [] }, since: 0, now }
  Plan(header, Totals {}, compare(store, span, edit segments_read))
}

fn compare(store: Store, span: Span, edit segments_read: Set<Size>) -> List<Change> {
  claim if succeeds { are_licensed(result, span.now) }

  // Though it skips segments, it finds just what two readings of the whole history would.
  claim every history: List<Entry> {
    if succeeds and store.holds(history) and reads_agree(history) and is_well_formed(history) {
      are_exact(result, span, history)
    }
  }

  // It never opens the file of a segment that's plainly beside the point.
  claim before Store.load(_, number) {
    every history: List<Entry> {
      if store.holds(history) {
        not are_beside_the_point(
          store.segment_in(history, number),
          (number + 1) * store.segment_size(),
          span,
        )
      }
    }
  }

  var comparison = Comparison(span)
  for number in 0..store.segment_count() {
    invariant every history: List<Entry> {
      if store.holds(history) and reads_agree(history) {
        comparison.has_taken_in(history, store.boundary(history, number))
      }
    }

    if store.is_relevant(number, comparison.ends) {
      segments_read.add(number)
      comparison.take_in_all(store.start_of(number), store.entries_of(number))
    } else {
      prove every history: List<Entry> {
        if store.holds(history) and reads_agree(history) {
          comparison.has_taken_in(history, store.start_of(number + 1))
        }
      } by {
        skipping_changes_nothing(
          comparison,
          history,
          store.start_of(number),
          store.start_of(number + 1),
        )
      }
    }
  }

  comparison.changes()
}

fn write_package(store: Store, file: Size, plan: Plan, entitlement: Entitlement) -> Seal {
  proved require are_licensed(plan.changes, entitlement)
  claim before TextReader.read(_, version) { entitlement.allows(version) }

  store.home.make_folder(Subfolder.packages.name)
  var texts = TextReader(store.home)
  packages.save(store.home, path_of(:packages, file), add => {
    packages.write_line(plan.header, add)
    for change in plan.changes {
      packages.write_line(plans.record_of(change), add)
      if change.action.due() is some(version) { packages.write_text(texts.read(version), add) }
    }
  })
}
