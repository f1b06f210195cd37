// The terms that the proofs about imports are stated in. None of this runs.
import ./formula { Members, names }
import ./stand_ins { stand_in_for }
import ./state { Counts, Import, ImportStage, Loan, Queue, State }

pub spec fn is_member(state: State, list: Str, customer: Str) -> Bool {
  state.members.row((list, customer)) is not none
}

pub spec fn is_edited(state: State, name: Str, list: Str, customer: Str) -> Bool {
  state.edited.row((name, list, customer)) is not none
}

// The import has nothing left to do about this customer's place on this list.
pub spec fn is_settled(state: State, name: Str, list: Str, customer: Str) -> Bool {
  is_edited(state, name, list, customer)
    or is_member(state, list, customer) == (state.loaded.row((name, list, customer)) is not none)
}

// Whoever's place on one of the import's lists has changed is now as loaded on all of them. No
// other list has changed, and no place that was edited.
pub spec fn moves_whole_customers(
  before: State,
  members: Members,
  name: Str,
  lists: Map<Text, Counts>,
) -> Bool {
  every list: Text, customer: Text {
    if members.row((list, customer)) != before.members.row((list, customer)) {
      lists.has(list) and not is_edited(before, name, list, customer) and every other: Text {
        if lists.has(other) and not is_edited(before, name, other, customer) {
          (members.row((other, customer)) is none)
            == (before.loaded.row((name, other, customer)) is none)
        }
      }
    }
  }
}

pub spec fn is_importing(state: State, name: Str, list: Str) -> Bool {
  state.imports.row(name) is some(record) and record.is_open() and record.lists.has(list)
}

pub spec fn lists_have_one_import(state: State) -> Bool {
  every one: Text, other: Text, list: Text {
    if is_importing(state, one, list) and is_importing(state, other, list) { one == other }
  }
}

pub proof fn lists_have_one_import_at_first() { claim lists_have_one_import(State {}) }

// An import keeps its lists and its secret. Once it's applied, it can only go on to be done, and
// until then, what was loaded stays as it is. One that's over stays so.
pub spec fn imports_only_move_on(before: State, after: State) -> Bool {
  every name: Text {
    if before.imports.row(name) is some(was) {
      after.imports.row(name) is some(record)
        and record.secret == was.secret
        and (every list: Text { record.lists.has(list) == was.lists.has(list) })
        and (was.is_open() or record.stage == was.stage)
        and if was.is_applying() {
          (record.is_applying() or record.stage is :done) and every list: Text, customer: Text {
            before.loaded.row((name, list, customer)) == after.loaded.row((name, list, customer))
          }
        }
    }
  }
}

// Rule 10. An open import never forgets an edit, and only staff can change that place again.
pub spec fn edits_win(before: State, after: State, is_by_staff: Bool) -> Bool {
  every name: Text, list: Text, customer: Text {
    if is_importing(before, name, list) and is_edited(before, name, list, customer) {
      is_edited(after, name, list, customer)
        and (is_by_staff
          or after.members.row((list, customer)) == before.members.row((list, customer)))
    }
  }
}

// Rules 9 and 10. A change to an open import's list is remembered as an edit. Or else the import
// is applying, and that customer is now as loaded on all of its lists.
pub spec fn nobody_is_half_changed(before: State, after: State) -> Bool {
  every name: Text, list: Text, other: Text, customer: Text {
    if is_importing(before, name, list)
        and is_importing(before, name, other)
        and is_member(after, list, customer) != is_member(before, list, customer)
        and not is_edited(after, name, list, customer) {
      before.imports.row(name)?.stage is some(:changing)
        and is_settled(after, name, other, customer)
    }
  }
}

pub spec fn is_held_back(state: State, loan: Loan) -> Bool {
  any name: Text, list: Text {
    state.imports.row(name) is some(record)
      and record.is_applying()
      and record.lists.has(list)
      and state.audiences.row(loan.audience) is some(audience)
      and names(audience.formula, list)
  }
}

// Rule 9. Nobody is sent from a loan whose audience names a list of an import that's applying.
pub spec fn additions_await_imports(before: State, after: State) -> Bool {
  every key: (Text, Int) {
    if before.updates.row(key) is none
        and after.updates.row(key) is some(update)
        and update.kind is :add
        and update.campaign is some(campaign)
        and after.loans.row((key.0, campaign)) is some(loan) {
      not is_held_back(before, loan)
    }
  }
}

pub spec fn is_queued(queued: Queue, name: Str, secret: [u8; 32], customer: Str) -> Bool {
  queued.row((name, stand_in_for(secret, customer), customer)) is not none
}

pub spec fn is_yet_to_compare(stage: ImportStage, list: Str, customer: Str) -> Bool {
  :comparing(left, after) = stage else return stage is :loading
  left.size > 0 and ((left[0] == list and customer > after) or left[1..].has(list))
}

// Whoever the import has yet to change is in its queue, or will be found when their list is
// compared. No customer has an empty identifier.
pub spec fn overlooks_nobody(state: State, name: Str, record: Import) -> Bool {
  every list: Text, customer: Text {
    if record.lists.has(list) and customer != "" and not is_settled(state, name, list, customer) {
      is_queued(state.queued, name, record.secret, customer)
        or (is_member(state, list, customer) and is_yet_to_compare(record.stage, list, customer))
    }
  }
}

pub spec fn nobody_is_overlooked(state: State) -> Bool {
  every name: Text {
    match state.imports.row(name) {
      some(record) => not record.is_open() or overlooks_nobody(state, name, record)
      none => every list: Text, customer: Text { state.loaded.row((name, list, customer)) is none }
    }
  }
}

pub proof fn nobody_is_overlooked_at_first() { claim nobody_is_overlooked(State {}) }

// Each of its lists is what was loaded, but for the edits.
pub spec fn is_finished(state: State, name: Str, record: Import) -> Bool {
  every list: Text, customer: Text {
    if record.lists.has(list) and customer != "" { is_settled(state, name, list, customer) }
  }
}

pub spec fn done_means_replaced(before: State, after: State) -> Bool {
  every name: Text {
    if before.imports.row(name)?.stage is not some(:done)
        and after.imports.row(name) is some(record)
        and record.stage is :done {
      is_finished(after, name, record)
    }
  }
}

// What a step of this import does, as far as the rules above need to know.
pub spec fn is_step(before: State, after: State, name: Str) -> Bool {
  was = before.imports.row(name) else return false
  record = after.imports.row(name) else return false
  leaves_others_alone(before, after, name)
    and record.secret == was.secret
    and (every list: Text { record.lists.has(list) == was.lists.has(list) })
    and if was.is_applying() {
      identical(after.loaded, before.loaded)
        and identical(after.edited, before.edited)
        and (record.is_applying() or record.stage is :done)
        and (if was.stage is :changing {
          moves_whole_customers(before, after.members, name, was.lists)
        } else {
          identical(after.members, before.members)
        })
        and if overlooks_nobody(before, name, was) {
          overlooks_nobody(after, name, record)
            and (record.is_applying() or is_finished(after, name, record))
        }
    } else {
      not was.is_open() and record.stage == was.stage and identical(after.members, before.members)
    }
}

spec fn leaves_others_alone(before: State, after: State, name: Str) -> Bool {
  after.imports.differs_only_at(before.imports, name) and every key: (Text, Text, Text) {
    key.0 == name
      or (after.loaded.row(key) == before.loaded.row(key)
        and after.edited.row(key) == before.edited.row(key)
        and (before.queued.row(key) is none or after.queued.row(key) is not none))
  }
}

pub proof fn steps_keep_the_rules(before: State, after: State, name: Str) {
  require is_step(before, after, name)
  claim imports_only_move_on(before, after)
  claim if lists_have_one_import(before) { lists_have_one_import(after) }
  claim if lists_have_one_import(before) { edits_win(before, after, false) }
  claim if lists_have_one_import(before) { nobody_is_half_changed(before, after) }
  claim if lists_have_one_import(before) and nobody_is_overlooked(before) {
    nobody_is_overlooked(after) and done_means_replaced(before, after)
  }
}
