// What the service stores, and the changes that can be made to it.
part rules, terms, validity

import server/saved_state { Tx }
import server/store
import ./loads {
  Correction, Delivery, Entry, Load, Note, Placement, Sample, Ticket, Volume, arrive,
}
import ./plans { Plan, Reason }
import ./pours { Action, Crew, Pour, may }
import ./refusals { Refusal }
import ./totals { OrderLitres, Tally }

pub type State {
  pours: store.Table<Int, Pour, store.InMemory, PourIndexes> = store.Table(),      // by id
  entries: store.Table<Int, Entry, store.InMemory, EntryIndexes> = store.Table(),  // by serial
}

pub State is store.Tables

pub const database = saved_state.Database<State>.new()

// A member is a pour's owner or one of its crew.
pub data PourIndexes { owner: store.Index<Text>, member: store.Index<Text> }

pub PourIndexes is store.Indexes<Int, Pour> {
  fn add_keys(edit self, _id: Int, pour: Pour) {
    // Only its owner's limit counts a pour.
    claim every name: Text {
      @owner.has(name) == ((old @owner).has(name) or name == pour.owner)
    }

    claim every name: Text {
      @member.has(name) == ((old @member).has(name) or name == pour.owner or pour.crew.has(name))
    }

    @owner.add(pour.owner)
    @member.add(pour.owner)
    for name in pour.crew { @member.add(name) }
  }
}

pub data EntryIndexes { pour: store.Index<Int>, ticket: store.Index<(Int, Text)> }

pub EntryIndexes is store.Indexes<Int, Entry> {
  fn add_keys(edit self, _serial: Int, entry: Entry) {
    @pour.add(entry.pour_id)
    @ticket.add_unique((entry.pour_id, entry.ticket))
  }
}

// ## Reading

// Returns a pour, if the caller may do this to it. To a stranger, it doesn't exist.
pub fn State.pour_for(self, caller: Str, id: Int, action: Action) -> Pour {
  claim succeeds == (@pours.row(id) is some(stored) and may(caller, stored, action))
  claim if succeeds { @pours.row(id) == some(result) }
  claim if fails Refusal.forbidden { @pours.row(id) is some(stored) and stored.crew.has(caller) }

  pour = @pours.get(id) else fail Refusal.not_found
  if not may(caller, pour, :read) { fail Refusal.not_found }
  if not may(caller, pour, action) { fail Refusal.forbidden }
  pour
}

const page_size = 100

pub data Page { pours: List<(Int, Pour)>, next: Int? }

pub fn State.page_for(self, caller: Str, after: Int) -> Page {
  // Nobody is listed a pour that they may not read.
  claim every row in result.pours { may(caller, row.1, :read) }

  // R4, as far as the prover can follow it: it doesn't know what `after` does to an index's walk.
  claim every row in result.pours { @pours.row(row.0) == some(row.1) }
  claim every i in 1..result.pours.size { result.pours[i - 1].0 < result.pours[i].0 }
  claim result.pours.size <= 100
  claim if result.next is some(last) { result.pours.size == 100 and last == result.pours[99].0 }

  // One more than a page shows whether any remain.
  var found =
    @pours.all_with_key(it => it.member, caller).after(after).limit(page_size + 1).to_list()
  next = if found.size > page_size { some(found[page_size - 1].0) } else { none }
  found.truncate(page_size)
  Page { pours: found, next }
}

pub fn State.entries_for(self, caller: Str, id: Int) -> List<Entry> {
  claim succeeds == (@pours.row(id) is some(pour) and may(caller, pour, :read))
  claim if succeeds {
    every entry in result { entry.pour_id == id }
  }

  // No load is left out of the log.
  claim if succeeds {
    every serial: Int {
      if @entries.row(serial) is some(entry) and entry.pour_id == id { result.has(entry) }
    }
  }

  _ = @pour_for(caller, id, :read)
  @entries.all_with_key(it => it.pour, id).values()
}

// Returns the serial number of a load, if the caller may do this to it.
pub fn State.serial_for(self, caller: Str, id: Int, ticket: Str, action: Action) -> Int {
  _ = @pour_for(caller, id, action)
  (serial, _) = @entries.find(it => it.ticket, (id, ticket)) else fail Refusal.not_found
  serial
}

// ## Changing
//
// The ids and serial numbers that these take have to have been allowed in the same change, by
// `pour_for` or `serial_for`.

// The defaults are the service's limits. Tests pass smaller ones.
pub data Quotas {
  pours_per_owner: Int = 10_000,
  pours: Int = 100_000,
  loads_per_pour: Int = 5000,
  loads: Int = 2_000_000,
}

// Returns the new pour's id.
pub fn State.create(edit self, take pour: Pour, quotas: Quotas = Quotas {}) -> Int {
  owned = @pours.count_by(it => it.owner, pour.owner)
  if owned >= quotas.pours_per_owner or @pours.size() >= quotas.pours { fail Refusal.limit_reached }

  id = @pours.size() + 1  // No pour is ever removed, so this has never been used.
  @pours.insert(id, pour)
  id
}

pub fn State.set_crew(edit self, id: Int, take crew: Crew) -> Pour {
  pour = Pour { ..@pour(id), crew }
  @pours.put(id, pour)
  pour
}

pub fn State.set_order(edit self, id: Int, ordered_l: OrderLitres) -> Pour {
  pour = @open_pour(id)
  if ordered_l < pour.tally.delivered_l() { fail Refusal.below_delivered }

  changed = Pour { ..pour, ordered_l }
  @pours.put(id, changed)
  changed
}

pub fn State.close(edit self, id: Int) -> Pour {
  pour = @open_pour(id)
  if pour.tally.on_site_l > 0 { fail Refusal.loads_on_site }

  // These totals are final, and the bill is checked against them, so count them afresh.
  closed = Pour { ..pour, status: :closed }
  logged = @entries.all_with_key(it => it.pour, id).values().map(entry => entry.load)
  if logged.sum(load => load.volume_l()) > closed.ordered_l
      or closed.totals() != totals.of_loads(closed.ordered_l, :closed, logged) {
    panic("a pour's tally doesn't match its loads")
  }

  @pours.put(id, closed)
  closed
}

// The load that a ticket or a retest is recorded on. A repeat was there already, and changed
// nothing.
pub data Recorded { entry: Entry, is_repeat: Bool }

pub fn State.log(
  edit self,
  caller: Str,
  id: Int,
  ticket: Ticket,
  delivery: Delivery,
  quotas: Quotas = Quotas {},
) -> Recorded {
  if @entries.find(it => it.ticket, (id, ticket)) is some((_, earlier)) {
    if earlier.load.delivery != delivery { fail Refusal.ticket_conflict }
    return Recorded { entry: earlier, is_repeat: true }
  }

  pour = @open_pour(id)
  if delivery.volume_l > pour.totals().outstanding_l { fail Refusal.over_order }

  in_pour = @entries.count_by(it => it.pour, id)
  if in_pour >= quotas.loads_per_pour or @entries.size() >= quotas.loads {
    fail Refusal.limit_reached
  }

  load = arrive(pour.plan, delivery)
  settled_by: Text? = if load.fate is :accepted { none } else { caller }
  entry = Entry { pour_id: id, ticket, load, logged_by: caller, settled_by }
  @entries.insert(@entries.size() + 1, entry)
  @pours.put(id, Pour { ..pour, tally: pour.tally.plus(load) })
  Recorded { entry, is_repeat: false }
}

pub fn State.retest(edit self, caller: Str, serial: Int, sample: Sample) -> Recorded {
  // R18, and so a retest that is sent again is never stored again.
  claim if (old self).has_retest(serial, sample) {
    succeeds and result.is_repeat and identical(self, old self)
  }

  claim if succeeds { @has_retest(serial, sample) }

  // This is for the prover. The rules say as much, and proving it here spares them a long search.
  claim if succeeds
      and not result.is_repeat
      and (old self).entries.row(serial) is some(was)
      and (old self).pours.row(was.pour_id) is some(its_pour)
      and result.entry is Entry { load: now, .. } {
    adds_one_retest(caller, its_pour.plan, was.load, now)
      and if is_decided_anew(was.load, now) and now.fate is :failed_gate(reasons) {
        are_true_reasons(reasons, its_pour.plan, now, latest_test(now))
      }
  }

  entry = @entry(serial)
  if entry.load.has_retest(sample) { return Recorded { entry, is_repeat: true } }

  pour = @open_pour(entry.pour_id)
  load = loads.retest(pour.plan, entry.load, sample, caller) catch refusal {
    match refusal {
      :already_settled => fail Refusal.already_settled
      :before_test => fail Refusal.before_test
      :limit_reached => fail Refusal.limit_reached
    }
  }

  Recorded { entry: @update_load(caller, serial, load), is_repeat: false }
}

pub fn State.correct(edit self, caller: Str, serial: Int, volume_l: Volume) -> Entry {
  // R19 and R20: the volume that was sent is stored, and sending it again changes nothing.
  claim if succeeds { @has_volume(serial, volume_l) }
  claim if (old self).has_volume(serial, volume_l) { identical(self, old self) }

  entry = @entry(serial)
  pour = @open_pour(entry.pour_id)
  correction = Correction { volume_l, corrected_by: caller }
  changed = loads.correct(
    pour.plan,
    entry.load,
    correction,
    pour.totals().outstanding_l,
  ) catch refusal {
    match refusal {
      :already_settled => fail Refusal.already_settled
      :over_order => fail Refusal.over_order
      :over_volume => fail Refusal.over_volume
      :over_allowance => fail Refusal.over_allowance
    }
  }

  if changed is some(load) { @update_load(caller, serial, load) } else { entry }
}

pub fn State.place(edit self, caller: Str, serial: Int, placement: Placement) -> Entry {
  entry = @entry(serial)
  pour = @open_pour(entry.pour_id)
  (verdict, load) = loads.place(pour.plan, entry.load, placement.finished_at, placement.placed_l)
  match verdict {
    :allowed => @update_load(caller, serial, load)
    :already_settled => fail Refusal.already_settled
    :before_test => fail Refusal.before_test
    :too_old => fail Refusal.too_old
    :over_volume => fail Refusal.over_volume
    :no_volume => panic("a Placement has at least a litre")
  }
}

pub fn State.reject(edit self, caller: Str, serial: Int, note: Note) -> Entry {
  entry = @entry(serial)
  _ = @open_pour(entry.pour_id)
  load = loads.reject(entry.load, note) else fail Refusal.already_settled
  @update_load(caller, serial, load)
}

// Stores what has become of a load, and moves its litres in its pour's tally to match.
fn State.update_load(edit self, caller: Str, serial: Int, load: Load) -> Entry {
  proved require @entries.row(serial) is some(stored)
    and @pours.row(stored.pour_id) is some(its_pour)
    and its_pour.status is :open
    and its_pour.tally.delivered_l() - stored.load.volume_l() + load.volume_l()
      <= its_pour.ordered_l

  // Proving these here spares each route a long search.
  claim if (old self).is_within_orders() { @is_within_orders() }
  claim if (old self).has_true_tallies() { @has_true_tallies() }
  claim if (old self).entries.row(serial) is some(stored)
      and not is_decided_anew(stored.load, load) {
    result.settled_by == stored.settled_by
  } else {
    result.settled_by is none or result.settled_by == caller
  }

  was = @entry(serial)
  pour = @pour(was.pour_id)
  others = pour.tally.minus(was.load) else panic("a pour's tally has its loads")

  // `settled_by` is whoever last placed or rejected the load. A correction does neither, and nor
  // does a late retest that leaves its fate alone, so those keep the name that is there.
  settled_by: Text? = if not load.is_decided_since(was.load) {
    was.settled_by
  } else if load.fate is :accepted {
    none
  } else {
    caller
  }

  entry = Entry { ..was, load, settled_by }
  @entries.put(serial, entry)
  @pours.put(entry.pour_id, Pour { ..pour, tally: others.plus(load) })
  entry
}

fn State.open_pour(self, id: Int) -> Pour {
  pour = @pour(id)
  if pour.status is :closed { fail Refusal.pour_closed }
  pour
}

fn State.pour(self, id: Int) -> Pour { @pours.get(id) else panic("pour_for has just found it") }

fn State.entry(self, serial: Int) -> Entry {
  @entries.get(serial) else panic("serial_for has just found it")
}
