// Lemmas which say that the store narrows a walk by the same order of keys that `<` has.
import server/store
import ./tally { Subject, TallyKey }

pub spec fn bound(prefix: store.Prefix<TallyKey>) -> store.Prefix<TallyKey> { prefix }

pub proof fn around_subject(subject: Subject) {
  claim every key: TallyKey { bound(subject).follows(key) == (key.0 < subject) }
  claim every key: TallyKey { bound(subject).covers(key) == (key.0 == subject) }

  prove every key: TallyKey { bound(subject).follows(key) == (key.0 < subject) } by {
    prove if key.0 < subject { bound(subject).follows(key) }
    prove if key.0 == subject { not bound(subject).follows(key) }
    prove if subject < key.0 { not bound(subject).follows(key) }
    prove key.0 < subject or key.0 == subject or subject < key.0
  }
}

pub spec fn index_bound(prefix: store.Prefix<Subject>) -> store.Prefix<Subject> { prefix }

pub proof fn around_indexed(edge: Subject) {
  claim every key: Subject { index_bound(edge).follows(key) == (key < edge) }
  claim every key: Subject { index_bound(edge).covers(key) == (key == edge) }
}

pub proof fn around_key(edge: TallyKey) {
  claim every key: TallyKey { bound(edge).follows(key) == (key < edge) }
  claim every key: TallyKey { bound(edge).covers(key) == (key == edge) }

  prove every key: TallyKey { bound(edge).follows(key) == (key < edge) } by {
    part_by_part(edge, key)
  }
}

proof fn part_by_part(edge: TallyKey, key: TallyKey) {
  claim bound(edge).follows(key) == (key < edge)

  follows = bound(edge).follows(key)
  prove if key.0 < edge.0 { follows }
  prove if edge.0 < key.0 { not follows }
  prove if edge.0 == key.0 and key.1 < edge.1 { follows }
  prove if edge.0 == key.0 and edge.1 < key.1 { not follows }
  prove if edge.0 == key.0 and edge.1 == key.1 { follows == (key.2 < edge.2) }
  prove key.0 < edge.0 or key.0 == edge.0 or edge.0 < key.0
  prove key.1 < edge.1 or key.1 == edge.1 or edge.1 < key.1
}
