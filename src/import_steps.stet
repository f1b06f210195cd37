// The work of an import that's too much for one change.
import server/jobs
import server/saved_state { Tx }
import ./pace
import ./state { Import, State, database }

pub fn take_steps() {
  jobs.when_due(database, state => state.imports.times(it => it.due), step)
}

fn step(edit state: State, edit tx: Tx, name: Str) {
  var record = state.imports.get(name) else panic("a row that's due is there")
  record.next_step_at = pace.next_step_at(record.next_step_at, tx.now)
  match record.stage {
    :loading => panic("an import has no steps while it's loading")
    :cancelled => {
      tx.allow_when_full()
      if not forget_some(edit state, name) { record.next_step_at = none }
    }
  }

  state.imports.put(name, record)
}

// Returns false once there's nothing left. Removing a row is cheap, so this takes as many as a call
// can load, and keeps up with the next import.
fn forget_some(edit state: State, name: Str) -> Bool {
  limit = 10 * pace.current().rows_per_step
  not state.loaded.remove_range(:under(name), limit).is_empty()
}
