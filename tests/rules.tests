// Tries the rules in NOTES.md on random documents, readers and edits. sessions.tests has the
// checks.

import extensible { Unsupported }
import ./generated/general
import ./generated/making { Maker }
import ./model { ids, nodes }
import ./sessions { Theme, case_of, session }
import /inner/writing

// Reading, and saving without an edit.

test "the view is the model's, and the read stops just when the model's does" (seed: u64) {
  var maker = Maker.new(seed)
  document = general.document(edit maker)
  known = maker.known()
  if model.seen(document, known) is some(expected) {
    expect [extensible.open(document, known).view] == expected
  } else {
    expect extensible.open(document, known) fails Unsupported { .. }
  }
}

// write_back doesn't merge an unedited view, so this calls the merge itself.
test "merging an unedited view gives the original" (seed: u64) {
  var maker = Maker.new(seed), document = general.document(edit maker)
  known = maker.known()
  if each(false, true) { maker.make_divisible(edit document) }
  some([view]) = model.seen(document, known) else return
  outcome = writing.merge(document, Set.of(known), view, Map())
  expect outcome.document == document and outcome.dropped.is_empty()
}

// Any document, reader and edit.

test "a write keeps every rule" (seed: u64) {
  written = session(seed) else return
  written.expect_rules()
  written.expect_as_modeled()
}

// This covers where each kept part goes, and the order of the report.
test "a write gives just the model's document and report" {
  set_time_limit(120s)
  batch = each(0..4)
  for seed in batch * 400..(batch + 1) * 400 {
    if session(u64(seed)) is some(written) { written.expect_as_modeled() }
  }
}

test "the rules hold in sessions that drop parts for every reason" {
  set_time_limit(120s)
  var reasons = Map<Text, Int>()
  for seed in 0..1500 {
    written = session(u64(seed)) else continue
    written.expect_rules()
    for each in written.dropped { reasons.increment(case_of(each.reason)) }
  }

  expect reasons.size == 4 and reasons.all((_, count) => count >= 20)
}

// One kind of edit at a time.

test "a write after edits to wrappers keeps every rule, and gives the model's result" {
  set_time_limit(120s)
  batch = each(0..4)
  for seed in batch * 250..(batch + 1) * 250 {
    written = session(u64(seed), :wrappers) else continue
    written.expect_rules()
    written.expect_as_modeled()
  }
}

test "a write that takes away the holders of notes keeps every rule, and gives the model's result" {
  set_time_limit(120s)
  batch = each(0..4)
  var moved = 0
  for seed in batch * 60..(batch + 1) * 60 {
    written = session(u64(seed), :notes) else continue
    written.expect_rules()
    written.expect_as_modeled()
    moved += nodes(written.saved).count(node => {
      written.could_move(node)
        and not ids(written.view).has(node.id)
        and written.has_lost_holder(node.id)
    })
  }

  expect moved >= 10
}

// Divisible wrappers.

test "a write with divisible wrappers keeps every rule, and gives the model's result" {
  set_time_limit(120s)
  theme = each(Theme.all)
  batch = each(0..4)
  for seed in batch * 60..(batch + 1) * 60 {
    written = session(u64(seed), theme, divides: true) else continue
    written.expect_rules()
    written.expect_as_modeled()
  }
}

test "whatever is deleted, nothing is saved that a removed divisible wrapper marked" {
  set_time_limit(120s)
  var removed = 0
  for seed in 0..200 {
    written = session(u64(seed), :deletions, divides: true) else continue
    written.expect_nothing_outlives_its_marking()
    removed += written.dropped.count(each => {
      each.part.role() == :ignorable and written.removed_with_marking().has(each.part.id)
    })
  }

  expect removed >= 5
}
