// Lemmas which say that the store narrows a walk by the same order of keys that `<` has.
import server/store
import ./tally { Subject, subject_of, TallyKey }

pub spec fn bound(prefix: store.Prefix<TallyKey>) -> store.Prefix<TallyKey> { prefix }

pub proof fn around_subject(subject: Subject) {
  claim every key: TallyKey { bound(subject).follows(key) == (subject_of(key) < subject) }
  claim every key: TallyKey { bound(subject).covers(key) == (subject_of(key) == subject) }

  prove every key: TallyKey { bound(subject).follows(key) == (subject_of(key) < subject) } by {
    prove if subject_of(key) < subject { bound(subject).follows(key) }
    prove if subject_of(key) == subject { not bound(subject).follows(key) }
    prove if subject < subject_of(key) { not bound(subject).follows(key) }
    prove subject_of(key) < subject or subject_of(key) == subject or subject < subject_of(key)
  }
}

pub spec fn index_bound(prefix: store.Prefix<Subject>) -> store.Prefix<Subject> { prefix }

pub proof fn around_indexed(edge: Subject) {
  claim every key: Subject { index_bound(edge).follows(key) == (key < edge) }
  claim every key: Subject { index_bound(edge).covers(key) == (key == edge) }
}

pub proof fn around_key(edge: TallyKey) {
  claim every key: TallyKey { bound(edge).follows(key) == (key < edge) }
  claim every key: TallyKey { bound(edge).covers(key) == (key == edge) }

  prove every key: TallyKey { bound(edge).follows(key) == (key < edge) } by {
    part_by_part(edge, key)
  }
}

proof fn part_by_part(edge: TallyKey, key: TallyKey) {
  claim bound(edge).follows(key) == (key < edge)

  follows = bound(edge).follows(key)
  (subject, observer, run) = key
  (edge_subject, edge_observer, edge_run) = edge
  prove if subject < edge_subject { follows }
  prove if edge_subject < subject { not follows }
  prove if edge_subject == subject and observer < edge_observer { follows }
  prove if edge_subject == subject and edge_observer < observer { not follows }
  prove if edge_subject == subject and edge_observer == observer { follows == (run < edge_run) }
  prove subject < edge_subject or subject == edge_subject or edge_subject < subject
  prove observer < edge_observer or observer == edge_observer or edge_observer < observer
}
