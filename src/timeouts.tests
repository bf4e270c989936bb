import ./samples { Step, messages_of, scripted }

expect expiries([], 1).is_empty()

test "with no timeout, nothing expires" {
  expect expiries(scripted(">a@0us >b@60000us"), none) == [2, 2]
}

test "exactly the timeout is still in time" {
  expect expiries(scripted(">a@0us >b@1000us <c@1001us >a@2000us"), 1) == [2, 4, 4, 4]
}

test "after the clock goes back, a later request may expire first" {
  expect expiries(scripted(">a@5000us >b@0us >c@1500us <b@500us <a@6001us"), 1) == [4, 2, 4, 4, 5]
}

test "a timeout works across all the years that a timestamp can have" {
  messages = traces.parse("""
    timestamp,direction,transaction_id
    9999-12-31T23:59:59.999999Z,request,1
    0000-01-01T00:00:00Z,request,2
    9999-12-31T23:59:59.999999Z,request,3
    """)

  expect expiries(messages, each(1, 86_400_000)) == [3, 2, 3]
}

test "each expiry is what a search of the later messages finds" (steps: List<Step>) {
  timeout_ms: TimeoutMs = each(1, 20)
  for at, expiry in expiries(messages_of(steps), timeout_ms) {
    deadline = steps[at].micros + timeout_ms * 1_000
    skipped = steps[at..].find_where(step => step.micros > deadline)
    expect expiry == (skipped.map(it => at + it) else steps.size)
  }
}
