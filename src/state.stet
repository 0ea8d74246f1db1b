// What the service stores, and the changes that can be made to it.
import server/saved_state
import server/store
import ./pours { Pour }
import ./refusals { Refusal }

pub type State {
  pub readonly pours: store.Table<Int, Pour, store.InMemory, PourIndexes> = store.Table(),  // by id
}

pub State is store.Tables

pub State is saved_state.Stored {
  // These run after every change, and are proved of every route, including any that's added later.
  fn rules(before: State, after: State, edit tx: saved_state.Tx) {
    State { pours } = after

    pours_stand = pours.all_changes(before.pours, (_, old_pour, new_pour) => {
      was = old_pour else return true
      now = new_pour else return false
      now.name == was.name and now.owner == was.owner and now.plan == was.plan
    })

    kept_pours_stand = tx.keeps_rule("a pour keeps its id, name, owner and plan", pours_stand)
    proved require kept_pours_stand
  }
}

pub const database = saved_state.Database<State>.new()

pub data PourIndexes { owner: store.Index<Text> }

pub PourIndexes is store.Indexes<Int, Pour> {
  fn add_keys(edit self, _id: Int, pour: Pour) { @owner.add(pour.owner) }
}

// The defaults are the service's limits. Tests pass smaller ones.
pub data Quotas { pours_per_owner: Int = 10_000, pours: Int = 100_000 }

// Returns the new pour's id.
pub fn State.create(edit self, take pour: Pour, quotas: Quotas = Quotas {}) -> Int {
  owned = @pours.count_by(it => it.owner, pour.owner)
  if owned >= quotas.pours_per_owner or @pours.size() >= quotas.pours { fail Refusal.limit_reached }

  id = @pours.size() + 1  // No pour is ever removed, so this has never been used.
  @pours.insert(id, pour)
  id
}
