fn held(exhibit: Int, filed_in: Int, label: Str) -> Held {
  Held {
    exhibit: ExhibitId(exhibit),
    filed_in: CaseNumber(filed_in),
    label: Label.read(label) else panic("not a label"),
  }
}

fn reconciled(all: [Held]) -> List<Text> { reconcile(all).values().map(label => label.text()) }

expect reconciled([]).is_empty()

test "labels that clash are all qualified, and the rest are kept" {
  expect reconciled([held(1, 1, "A"), held(2, 1, "B"), held(3, 2, "A")]) == ["A@1", "B", "A@2"]
}

test "an exhibit that's in both cases doesn't clash with itself" {
  expect reconciled([held(1, 1, "A"), held(1, 1, "A")]) == ["A"]
  expect reconciled([held(1, 1, "A"), held(1, 1, "A@1")]) == ["A"]
  expect reconciled([held(1, 1, "A@1"), held(1, 1, "A")]) == ["A"]
  expect reconciled([held(1, 1, "A@1"), held(1, 1, "A"), held(2, 2, "A")]) == ["A@1", "A@2"]
}

test "a qualified label is kept, even beside the plain one" {
  expect reconciled([held(1, 1, "A@1"), held(2, 2, "A@2"), held(3, 3, "A")]) == ["A@1", "A@2", "A"]
}

test "labels that no docket could hold are refused" {
  expect reconcile([held(1, 1, "A@2")]) fails error.Error { status: 500, .. }
  for other in [held(2, 1, "A"), held(2, 1, "A@1"), held(1, 1, "B"), held(1, 2, "A")] {
    expect reconcile([held(1, 1, "A"), other]) fails error.Error { status: 500, .. }
  }
}

test "a label reads back as itself, so two labels never print alike" (case: u32?) {
  label = Label {
    name: each("A", "1", "P-1.2:3"),
    qualifier: case.map(number => CaseNumber(Int(number))),
  }

  expect Label.read(label.text()) == label
}

expect Label.read(each("@1", "A@", "A@-1", "A@1@2", "A@B", "A@9223372036854775808")) is none
