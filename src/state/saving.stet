// The changes that a peer makes. Each returns once it's on disk, and only then can a read see it.
part of state

pub fn save_entry(author: Author, id: EntryId, entry: Entry) -> Answer {
  claim if succeeds { State.enter_and_watch(_, author, id, entry) returned result }

  database.change(rules.no_caller(), (state, _) => state.enter_and_watch(author, id, entry))
}

pub fn save_closing(author: Author, id: EntryId, day: time.DayNumber) -> Outcome {
  claim if succeeds { State.close(_, author, id, day) returned result }

  database.change(rules.no_caller(), (state, _) => state.close(author, id, day))
}

// This saves nothing, but waits its turn like the others, since the entry may still be being saved.
pub fn confirm_or_abandon(author: Author, id: EntryId, entry: Entry) -> Outcome {
  claim if succeeds {
    State.confirm_or_abandon(_, author, id, entry) returned result
  }

  claim State.enter never called and State.close never called and State.merge never called

  database.change(rules.no_caller(), (state, _) => state.confirm_or_abandon(author, id, entry))
}

pub fn save_reports(reports: [Report]) {
  claim if succeeds { State.merge(_, reports) returned _ }

  database.change(rules.no_caller(), (state, _) => state.merge(reports))
}
