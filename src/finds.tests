fn opinion(revision: Revision, group: Name?) -> Opinion { Opinion { revision, group } }

// Returns the opinion that counts after one sorter's have arrived in this order.
fn after(arrivals: [Opinion]) -> Opinion? {
  var find = Find()
  for arrival in arrivals { _ = find.record("ana", arrival) }
  find.opinions.get("ana")
}

test "the highest number counts, whenever it arrives" {
  (earlier, later) = (opinion(9, "pipi"), opinion(10, each<Name?>("mussel", none)))
  expect after([earlier, later]) == later
  expect after([later, earlier]) == later
}

test "two opinions with one number are settled by their names, and a withdrawal loses" {
  (loser, winner) = (opinion(3, each<Name?>("mussel", none)), opinion(3, "pipi"))
  expect after([loser, winner]) == winner
  expect after([winner, loser]) == winner
}

test "an opinion that's sent again is accepted again" {
  var find = Find()
  expect find.record("ana", opinion(3, "pipi")) and find.record("ana", opinion(3, "pipi"))
  expect find.next_revision("ana") == 4 and find.next_revision("ben") == 1
}
