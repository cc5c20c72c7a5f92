// An observer's sightings and corrections, and the receipts that make them safe to repeat.
part of state

pub type EntryId = Int

// A sighting adds its birds to the observer's count, and a correction lowers the count to them.
pub type EntryKind = sighting | correction
pub data Entry { kind: EntryKind, subject: Subject, birds: Birds }

pub type Outcome =
  | counted(Int)         // with the observer's count of that day and species, or of the day closed
  | count_is_lower(Int)  // than the correction, which would have raised it
  | too_many
  | id_in_use       // by a different entry
  | abandoned(Int)  // with the present count. No receipt has this, so older builds can read them.

// Packets keep the name that older builds know.
pub Outcome is Bytes { abandoned as "never_saved" }

fn Entry.is_same_as(self, other: Entry) -> Bool {
  // They may differ in how the species is spelled, and in nothing else. A closing is no spelling of
  // any species.
  claim result
    == (Entry { ..self, subject: other.subject } == other
      and subject_meant(@subject) == subject_meant(other.subject)
      and is_closing(@subject) == is_closing(other.subject))

  @kind == other.kind
    and @birds == other.birds
    and plain_subject(@subject) == plain_subject(other.subject)
    and is_closing(@subject) == is_closing(other.subject)
}

data Receipt { entry: Entry, outcome: Outcome }

fn Receipt.answer_to(self, repeat: Entry) -> Outcome {
  if @entry.is_same_as(repeat) { @outcome } else { :id_in_use }
}

// How much all of the counts together have risen.
spec fn State.birds_gained_since(self, earlier: State) -> Int? {
  @tallies.sum_change(earlier.tallies, tally => tally.count())
}

// Applies an entry, unless its id has a receipt or it's a correction that was abandoned. A refusal
// gets a receipt too, or a late copy of a refused correction could wipe out newer sightings.
pub fn State.enter(edit self, author: Author, id: EntryId, entry: Entry) -> Outcome {
  spec is_abandoned = (old @receipts).row(id) is none
    and entry.kind is :correction
    and (old @abandoned).row(id) is not none
  spec is_new = (old @receipts).row(id) is none and not is_abandoned
  spec this_runs = (entry.subject, author.observer, author.run)
  spec subject = subject_meant(entry.subject)
  spec observer = observer_meant(author.observer)
  spec count_before = (old self).birds(subject, observer)

  // **Repeats.** An id is remembered with its answer. A repeat gets that, and changes nothing.
  claim is_abandoned or @receipts.row(id) is not none
  claim if is_new { @receipts.row(id) == Receipt { entry, outcome: result } }
  claim if (old @receipts).row(id) is some(first) {
    identical(self, old self)
      and result == if first.entry.is_same_as(entry) { first.outcome } else { Outcome.id_in_use }
  }

  // A late copy of an abandoned correction changes nothing.
  claim if is_abandoned {
    identical(self, old self) and result is :abandoned(count) and count == count_before
  }

  // **Amounts.** A new sighting adds just its birds, and a new correction removes just the excess.
  claim if is_new and entry.kind is :sighting {
    if (old self).tally(this_runs).seen + entry.birds <= 1_000_000_000 {
      result is :counted(count)
        and count == count_before + entry.birds
        and @birds_gained_since(old self) == entry.birds
    } else {
      result is :too_many and identical(@tallies, old @tallies)
    }
  }

  claim if is_new and entry.kind is :correction {
    if entry.birds <= count_before {
      result == :counted(entry.birds)
        and @birds_gained_since(old self) == entry.birds - count_before
    } else {
      result is :count_is_lower(count)
        and count == count_before
        and identical(@tallies, old @tallies)
    }
  }

  // **Answers.** The count that an observer is told is the one that all of their tallies now make.
  claim if is_new and result is :counted(count) { count == @birds(subject, observer) }

  // **Ownership.** An entry changes only its own observer's count, for its own day and species.
  claim every key: TallyKey {
    if not is_about(key, subject, observer) { @tallies.row(key) == (old @tallies).row(key) }
  }

  // **Runs.** A sighting goes in this run's tally, and a correction adds no sighting to any.
  claim every key: TallyKey {
    if entry.kind is :correction {
      @tally(key).seen == (old self).tally(key).seen
    } else {
      key == this_runs or @tallies.row(key) == (old @tallies).row(key)
    }
  }

  claim @includes(old self)

  if @receipts.get(id) is some(receipt) { return receipt.answer_to(entry) }
  if entry.kind is :correction and @abandoned.has(id) { return @abandoned_outcome(author, entry) }

  outcome = match entry.kind {
    :sighting => @add_sighting(author, entry.subject, entry.birds)
    :correction => {
      @correct(plain_observer(author.observer), plain_subject(entry.subject), entry.birds)
    }
  }

  @receipts.insert(id, Receipt { entry, outcome })
  outcome
}

// Answers an observer who repeats a correction by its id. If the first try was saved, they get its
// answer. Otherwise it's abandoned, and never applied: a correction says what the count should be,
// so to apply it any later would withdraw the birds that were added in between.
fn State.confirm_or_abandon(edit self, author: Author, id: EntryId, entry: Entry) -> Outcome {
  claim identical(@tallies, old @tallies) and identical(@receipts, old @receipts)
  claim if @receipts.row(id) is some(first) {
    result == if first.entry.is_same_as(entry) { first.outcome } else { Outcome.id_in_use }
  } else {
    result is :abandoned(count)
      and count == @birds(subject_meant(entry.subject), observer_meant(author.observer))
      and @abandoned.row(id) is not none
  }

  if @receipts.get(id) is some(receipt) { return receipt.answer_to(entry) }

  @abandoned.put(id, true)
  @abandoned_outcome(author, entry)
}

fn State.abandoned_outcome(self, author: Author, entry: Entry) -> Outcome {
  :abandoned(@count(plain_subject(entry.subject), plain_observer(author.observer)))
}

fn State.add_sighting(edit self, author: Author, subject: Subject, birds: Birds) -> Outcome {
  claim @birds_gained_since(old self) == if result is :counted(_) { birds } else { 0 }

  key: TallyKey = (subject, author.observer, author.run)
  @tallies.put(key, @tally(key).plus(birds) else return :too_many)
  :counted(@count(plain_subject(subject), plain_observer(author.observer)))
}

// The observer's birds may be spread over the tallies of several runs and spellings.
fn State.correct(edit self, observer: Observer, subject: Subject, birds: Birds) -> Outcome {
  spec count_before = (old self).birds(subject, observer)

  claim if birds <= count_before {
    result == :counted(birds) and @birds(subject, observer) == birds
  } else {
    result is :count_is_lower(count) and count == count_before and identical(self, old self)
  }

  claim every key: TallyKey { @tally(key).seen == (old self).tally(key).seen }
  claim @birds_gained_since(old self) == min(birds - count_before, 0)
  claim every key: TallyKey {
    if not is_about(key, subject, observer) { @tallies.row(key) == (old @tallies).row(key) }
  }

  claim @includes(old self)

  count = @count(subject, observer)
  if birds > count { return :count_is_lower(count) }

  own = @tallies_about(subject, observer)
  var excess = count - birds
  for done, (key, tally) in own {
    invariant 0 <= excess <= own[done..].sum(((_, later)) => later.count())
    invariant @birds_gained_since(old self) == birds - count + excess
    invariant @birds(subject, observer) == birds + excess
    invariant every i in done..own.size { @tallies.row(key_of(own[i])) == tally_of(own[i]) }

    withdrawn = min(excess, tally.count())
    if withdrawn > 0 { @tallies.put(key, tally.minus(withdrawn)) }
    excess -= withdrawn
  }

  :counted(birds)
}
