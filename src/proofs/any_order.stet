// Proves that the order in which numbered statements reach `State.record` makes no difference.
part of state

pub data Arrival { sorter: Text, find: Name, opinion: Opinion }

// **Any order.** If two brokers start alike and are sent the same statements, in any order and with
// any repeats, then each find ends up with the same opinions in both, unless one of them fills up.
pub fn arrival_order_is_ignored(
  start: State,
  some_order: [Arrival],
  other_order: [Arrival],
  family: Tree,
  backlog: Backlog,
  label: Name,
) -> Bool {
  proved require some_order.all(arrival => other_order.has(arrival))
  proved require other_order.all(arrival => some_order.has(arrival))
  claim result

  first = start.after_arrivals(some_order, family, backlog) else return true
  second = start.after_arrivals(other_order, family, backlog) else return true
  (first.finds.get(label) else Find()).opinions == (second.finds.get(label) else Find()).opinions
}

// Returns none if the broker fills up.
fn State.after_arrivals(self, arrivals: [Arrival], family: Tree, backlog: Backlog) -> State? {
  claim if @finds.size() + arrivals.size <= max_finds { result is not none }
  claim if result is some(after) { after.holds_latest_of(self, arrivals) }

  var state = copy self
  for done, arrival in arrivals {
    invariant state.finds.size() <= @finds.size() + done
    invariant state.holds_latest_of(self, arrivals[..done])

    Opinion { revision, group } = arrival.opinion
    statement = Statement { find: arrival.find, group, revision }
    _ = state.record(arrival.sorter, statement, family, backlog) catch refusal {
      if refusal is :full { return none }
    }
  }

  state
}

// Whether each opinion is the highest in rank of the one in `start` and those that arrived.
spec fn State.holds_latest_of(self, start: State, arrivals: [Arrival]) -> Bool {
  every find: Name {
    every sorter: Text {
      (held, earlier) = (@opinion_of(find, sorter), start.opinion_of(find, sorter))
      (held == earlier
          or (held is some(opinion) and arrivals.has(Arrival { sorter, find, opinion })))
        and is_at_least(held, earlier)
        and arrivals.all(
          it => it.find != find or it.sorter != sorter or is_at_least(held, it.opinion)
        )
    }
  }
}

spec fn is_at_least(held: Opinion?, rival: Opinion?) -> Bool {
  other = rival else return true
  held is some(opinion) and not outranks(other, opinion)
}
