fn exchange(number: Int) -> Exchange { Exchange { number, command: "stop", reply: "ok", time: 0 } }

test "only a higher number is fresh, until ten seconds have passed" {
  var senders = Senders<Int>()
  senders.remember(1, exchange(5))
  expect senders.judge(1, 6, "stop", 0) == :fresh
  expect senders.judge(1, 5, "stop", 9999) == :repeat("ok")
  expect senders.judge(1, 5, "mount", 0) == :stale
  expect senders.judge(1, 4, "stop", 9999) == :stale
  expect senders.judge(1, 4, "stop", 10_000) == :fresh
  expect senders.judge(2, 4, "stop", 0) == :fresh
}

test "a flood of senders takes bounded memory, and the latest 10,000 are all remembered" {
  var senders = Senders<Int>()
  for sender in 0..35_000 {
    senders.remember(sender, exchange(1))
    expect senders.judge(max(sender - 10_000, 0), 1, "stop", 0) == :repeat("ok")
    expect senders.newer.size + senders.older.size <= 20_000
  }
}

test "a sender who keeps polling outlasts a flood" {
  var senders = Senders<Int>()
  senders.remember(0, exchange(1))
  for sender in 1..35_000 {
    senders.remember(sender, exchange(1))
    if sender % 10_000 == 0 { senders.renew(0, 2, 0) }
  }

  expect senders.judge(0, 1, "stop", 0) == :repeat("ok")
}

test "a flood of senders who only ask questions pushes nobody out" {
  var senders = Senders<Int>()
  senders.remember(0, exchange(1))
  for sender in 1..35_000 { senders.renew(sender, 2, 0) }
  expect senders.judge(0, 1, "stop", 0) == :repeat("ok")
}
