// Exhibits' labels, and how they're kept apart when cases are joined.
//
// A clerk gives an exhibit a plain label, such as A. If that would clash, it's qualified by the
// case that the exhibit was filed in, as in A@12. Only one exhibit was ever filed there as A, and a
// clerk can't file a label with an @, so a qualified label never clashes or needs to change again.
import error
import sql { Row }
import ./access { CaseNumber, ExhibitId }
import ./codes

pub data Label { name: Text, qualifier: CaseNumber? = none }

pub Label is Shown, FromText {
  misfit = codes.misfit

  fn text(self) -> Text {
    if @qualifier is some(case) { "{@name}@{case.value}" } else { @name }
  }

  fn read(text: Str) -> Label? {
    (before, after) = text.cut('@')
    name = try codes.parse(before)
    digits = after else return Label { name }
    Label { name, qualifier: CaseNumber(try Int.of(try digits.to_u64())) }
  }
}

pub type PlainLabel = Label where it.qualifier is none, "can't have an @"

// The label that an exhibit has in one of the cases that a new case is formed from.
pub data Held is Row { exhibit: ExhibitId, filed_in: CaseNumber, label: Label }

// What's true of any labels that the docket holds. A qualifier is the case that the exhibit was
// filed in, and that case and the label's name belong to just the one exhibit.
spec fn is_from_docket(held: [Held]) -> Bool {
  (every one in held {
    one.label.qualifier is none or one.label.qualifier == some(one.filed_in)
  })
    and every a in held {
      every b in held {
        (a.filed_in == b.filed_in and a.label.name == b.label.name) == (a.exhibit == b.exhibit)
      }
    }
}

// The database's rules keep that true of the tables. This also covers the query that reads them.
fn is_consistent(held: [Held]) -> Bool {
  claim result == is_from_docket(held)

  filings = Map.of(held, one => (one.exhibit, one.qualified()))
  owners = Map.of(held, one => (one.qualified(), one.exhibit))
  held.all(one => {
    (one.label.qualifier is none or one.label == one.qualified())
      and filings.get(one.exhibit) == some(one.qualified())
      and owners.get(one.qualified()) == some(one.exhibit)
  })
}

// Whether an exhibit comes with a plain label that no other exhibit comes with.
spec fn has_own_plain_label(held: [Held], exhibit: ExhibitId) -> Bool {
  any own in held {
    own.exhibit == exhibit and own.label.qualifier is none and every other in held {
      if other.label == own.label { other.exhibit == exhibit }
    }
  }
}

// Returns each exhibit's label in the new case. If two exhibits have the same label then both are
// qualified, so that the old label can't be taken to mean the wrong one. An exhibit that comes
// with both forms of its label prefers the plain one.
pub fn reconcile(held: [Held]) -> Map<ExhibitId, Label> {
  claim succeeds == is_from_docket(held)

  // No exhibit is lost or made up.
  claim if succeeds {
    every exhibit: ExhibitId {
      result.has(exhibit) == held.any(one => one.exhibit == exhibit)
    }
  }

  // Each keeps its label's name, which is qualified unless the plain form is its alone.
  claim every one in held {
    if succeeds {
      result.get(one.exhibit) == some(Label {
        name: one.label.name,
        qualifier: if has_own_plain_label(held, one.exhibit) { none } else { some(one.filed_in) },
      })
    }
  }

  // No two share a label.
  claim if succeeds {
    every a, a_label in result {
      every b, b_label in result {
        if a_label == b_label { a == b }
      }
    }
  }

  // A label that meant one exhibit doesn't come to mean another.
  claim if succeeds {
    every exhibit, label in result {
      every one in held {
        if one.label == label { one.exhibit == exhibit }
      }
    }
  }

  // An exhibit keeps its label if it had only that one, and no other exhibit had it.
  claim every one in held {
    if succeeds
        and held.all(other => (other.exhibit == one.exhibit) == (other.label == one.label)) {
      result.get(one.exhibit) == some(one.label)
    }
  }

  if not is_consistent(held) {
    fail error.new(500, "the exhibits' stored labels are inconsistent")
  }

  contested = shared_labels(held)
  var labels = Map<ExhibitId, Label>()
  for at, one in held {
    invariant every done in held[..at] { labels.has(done.exhibit) }
    invariant every done in held[..at] {
      if done.label.qualifier is none {
        labels.get(done.exhibit) == some(done.new_label(contested))
      }
    }

    invariant every exhibit, label in labels {
      any source in held {
        source.exhibit == exhibit and label == source.new_label(contested)
      }
    }

    if one.label.qualifier is none or not labels.has(one.exhibit) {
      labels[one.exhibit] = one.new_label(contested)
    }
  }

  labels
}

fn Held.qualified(self) -> Label { Label { name: @label.name, qualifier: @filed_in } }

fn Held.new_label(self, contested: Set<Label>) -> Label {
  if contested.has(@label) { @qualified() } else { @label }
}

// The labels that more than one exhibit has.
fn shared_labels(held: [Held]) -> Set<Label> {
  claim every one in held {
    result.has(one.label)
      == held.any(other => other.label == one.label and other.exhibit != one.exhibit)
  }

  holders = Map.of(held, one => (one.label, one.exhibit))
  Set.of(held.filter(one => holders.get(one.label) != some(one.exhibit)).map(one => one.label))
}
