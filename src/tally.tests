fn shares_of(looks: [Look]) -> Map<Text, Level>? {
  var tally = Tally.new()
  for look in looks { tally.add(look) }
  tally.shares()
}

test "a share is of all the looks, running or not, and is rounded down" {
  looks = List.filled(8, Look.waiting("do_wait")) + List.filled(21, Look.running)
  expect shares_of(looks + [Look.waiting("pipe_read")])
    == Map.of_pairs([("do_wait", 266), ("pipe_read", 33)])
}

test "a worker that's always running is in no place, which isn't the same as hidden" {
  expect shares_of([:running, :running]) == Map<Text, Level>()
}

test "one look without an answer spoils the rest" (before: List<Look>, after: List<Look>) {
  expect shares_of(before + [Look.unanswered] + after) is none
}
