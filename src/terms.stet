// The terms in which replies.stet makes its claims. They read the rows themselves, and call nothing
// that the routes do, so that a slip in `may` can't change them too.
part of state

// Someone is a stranger to a pour that doesn't exist, too.
pub type Role = owner | crew | stranger

pub spec fn State.role_of(self, user: Str, id: Int) -> Role {
  pour = @pours.row(id) else return :stranger
  if pour.owner == user { :owner } else if pour.crew.has(user) { :crew } else { :stranger }
}

pub spec fn State.has_ticket(self, id: Int, ticket: Str) -> Bool {
  any serial: Int {
    @entries.row(serial) is some(entry) and entry.pour_id == id and entry.ticket == ticket
  }
}

spec fn State.has_retest(self, serial: Int, sample: Sample) -> Bool {
  @entries.row(serial) is some(entry)
    and any stored in entry.load.retests { stored.sample == sample }
}

spec fn State.has_volume(self, serial: Int, volume_l: Int) -> Bool {
  @entries.row(serial) is some(entry) and volume_of(entry.load) == volume_l
}

// The limits of SPEC.md, written out so that they don't come from `Quotas`.
pub spec fn State.has_room_for_pour(self, owner: Str) -> Bool {
  @pours.rows_with(it => it.owner, owner).size() < 10_000 and @pours.contents().size() < 100_000
}

pub spec fn State.has_room_for_load(self, id: Int) -> Bool {
  @entries.rows_with(it => it.pour, id).size() < 5000 and @entries.contents().size() < 2_000_000
}
