test "a gear crosses its slack before the ring moves, and stalls at a stop" {
  var gear = Gear(travel: 2, slack: 2, position: 1)
  expect [gear.step(:up), gear.step(:up), gear.step(:up)] == [:free, :turning, :stalled]
  expect gear.position == 2 and gear.stalls == 1

  expect [gear.step(:down), gear.step(:down)] == [:free, :free]
  expect gear.position == 2
  expect [gear.step(:down), gear.step(:down), gear.step(:down)] == [:turning, :turning, :stalled]
  expect gear.position == 0 and gear.stalls == 2
}
