// Every state that checks can bring a stripe of one block to.
fn reachable_findings() -> List<Findings> {
  var found: List<Findings> = [Findings.new(1)], next: Size = 0
  while next < found.size {
    for after in steps_from(found[next]) { found.push_unique(after) }
    next += 1
  }

  found
}

fn steps_from(before: Findings) -> List<Findings> {
  var again = before, doubted = before
  again.check_again(Positions.of([0]))
  if not before.unchecked.has(0) { return [again] }

  doubted.doubt(0)
  var steps: List<Findings> = [again, doubted]
  for outcome in Outcome.all {
    if outcome is :damaged and not before.doubted.has(0) { continue }
    var after = before
    after.record(0, outcome)
    steps.push(after)
  }

  steps
}

test "a block's findings combine in just the ways that are documented" {
  reached = reachable_findings()
  for findings in reached {
    expect [findings.unchecked, findings.passed_over, findings.restored].count(set => set.has(0))
      <= 1
    expect findings.restored.without(findings.missing).is_empty()
  }

  // Three sets are left open if it's unchecked, passed over or neither, and two if it's restored.
  expect reached.size == 3 * 8 + 4
}
