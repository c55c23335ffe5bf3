// What a specialist is told about one branch.
import ./agreement { has_enough_support, is_disputed, is_supported, is_split, Quorum }
import ./names { Name }
import ./tree { Lineage }

// The opinions that counted for a find, before and after a sorter spoke.
pub data Change { find: Name, before: List<Lineage>, after: List<Lineage> }

pub type Event = enter | leave | dispute | settle

pub type Subscription {
  pub readonly branch: Lineage,
  pub readonly quorum: Quorum,
  pub readonly count: Int = 0,  // The finds that have entered, less those that have left.
}

pub fn Subscription.new(branch: Lineage, quorum: Quorum) -> Subscription {
  claim result.count == 0

  Subscription { branch, quorum }
}

// Returns what the specialist should hear about a change.
pub fn Subscription.follow(edit self, change: Change) -> List<Event> {
  spec was_in = has_enough_support(old @branch, change.before, old @quorum)
  spec is_in = has_enough_support(old @branch, change.after, old @quorum)
  spec was_split = is_split(old @branch, change.before)
  spec is_now_split = is_split(old @branch, change.after)

  // **Notices.** Each event is reported once if it happened, and otherwise not at all.
  claim result.count_of(:enter) == Int(is_in and not was_in)
  claim result.count_of(:leave) == Int(was_in and not is_in)
  claim result.count_of(:dispute) == Int(is_now_split and not was_split)
  claim result.count_of(:settle) == Int(was_split and not is_now_split)

  claim @count == old @count + Int(is_in) - Int(was_in)
  claim identical(self, Subscription { ..old self, count: @count })

  var events = List<Event>()
  match (
    is_supported(@branch, change.before, @quorum),
    is_supported(@branch, change.after, @quorum),
  ) {
    (false, true) => {
      @count += 1
      events.push(:enter)
    }
    (true, false) => {
      @count -= 1
      events.push(:leave)
    }
    else => {}
  }

  match (is_disputed(@branch, change.before), is_disputed(@branch, change.after)) {
    (false, true) => events.push(:dispute)
    (true, false) => events.push(:settle)
    else => {}
  }

  events
}

// ## Proofs

// This is 1 if the find enters the branch, -1 if it leaves, and otherwise 0.
pub spec fn Change.net_entries(self, branch: [Name], quorum: Int) -> Int {
  Int(has_enough_support(branch, @after, quorum)) - Int(has_enough_support(branch, @before, quorum))
}
