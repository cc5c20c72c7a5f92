// Lemmas which say that the store narrows a walk by the same order of keys that `<` has.
import server/store
import ./tally { Subject, TallyKey }

pub spec fn bound(prefix: store.Prefix<TallyKey>) -> store.Prefix<TallyKey> { prefix }

pub proof fn around_subject(subject: Subject) {
  claim every key: TallyKey { bound(subject).follows(key) == (key.0 < subject) }
  claim every key: TallyKey { bound(subject).covers(key) == (key.0 == subject) }

  prove every key: TallyKey { bound(subject).follows(key) == (key.0 < subject) } by {
    prove if key.0 < subject { bound(subject).follows(key) }
    prove if key.0 == subject { not bound(subject).follows(key) }
    prove if subject < key.0 { not bound(subject).follows(key) }
    prove key.0 < subject or key.0 == subject or subject < key.0
  }
}
