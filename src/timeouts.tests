import ./samples { Step, messages_of, scripted }

expect expiries([], 1).is_empty()

test "with no timeout, nothing expires" {
  expect expiries(scripted(">a@0 >b@60000"), none) == [2, 2]
}

test "exactly the timeout is still in time" {
  expect expiries(scripted(">a@0 >b@1000 <c@1001 >a@2000"), 1) == [2, 4, 4, 4]
}

test "after the clock goes back, a later request may expire first" {
  expect expiries(scripted(">a@5000 >b@0 >c@1500 <b@500 <a@6001"), 1) == [4, 2, 4, 4, 5]
}

test "a timeout works across all the years that a timestamp can have" {
  messages = traces.parse("""
    timestamp,direction,transaction_id
    9999-12-31T23:59:59.999999Z,request,1
    0000-01-01T00:00:00Z,request,2
    9999-12-31T23:59:59.999999Z,request,3
    """)

  expect expiries(messages, each(1, 86_400_000)) == [3, 2, 3]
}

test "each expiry is what a search of the later messages finds" (steps: List<Step>) {
  timeout_ms: TimeoutMs = each(1, 20)
  for at, expiry in expiries(messages_of(steps), timeout_ms) {
    deadline = steps[at].micros + timeout_ms * 1_000
    skipped = steps[at..].find_where(step => step.micros > deadline)
    expect expiry == (skipped.map(it => at + it) else steps.size)
  }
}
