// The waiting finds, in their order. They depend on the tree and the quorum, so they aren't saved.
// Nor are they an unsaved table, since the store wouldn't let a start fill it if memory were short.
import sorted { SortedMap }
import ./agreement { Quorum }
import ./finds { counted, Find }
import ./holds { Holds }
import ./names { Name }
import ./state { Place, State }
import ./tree { Lineage, Tree }
import ./waiting { describes, Wait, waits }

pub type Queue {
  entries: SortedMap<Place, Wait> = SortedMap(),
  position: Int,  // The number of the last change that it has followed.
}
  claim @entries.is_valid()

pub fn Queue.new(state: State, family: Tree, quorum: Quorum) -> Queue {
  claim result.is_up_to_date(state, family, quorum)

  var entries = SortedMap<Place, Wait>()
  for row in state.finds.all() {
    invariant entries.is_valid()
    invariant every place: Place {
      if _rest.rows_left().get(place.label) is none {
        describes(entries.get(place), opinions_at(place, state, family), quorum)
      } else {
        entries.get(place) is none
      }
    }

    find = row.value()
    if Wait.of(find.lineages(family), quorum) is some(wait) {
      _ = entries.put(Place { seen_by: find.opinions.size, label: row.key() }, wait)
    }
  }

  Queue { entries, position: state.latest_change }
}

// Follows the changes that led to `state`, or starts again if they're no longer all listed.
pub fn Queue.catch_up(edit self, state: State, family: Tree, quorum: Quorum) {
  claim if (old self).is_in_step(state, family, quorum) { @is_up_to_date(state, family, quorum) }

  while @position < state.latest_change {
    invariant if (old self).is_in_step(state, family, quorum) { @is_in_step(state, family, quorum) }

    place = state.places.get(@position + 1) else {
      self = Queue(state, family, quorum)
      return
    }

    // A sorter's first look moves a find on from the place before.
    @refresh(Place { ..place, seen_by: place.seen_by - 1 }, state, family, quorum)
    @refresh(place, state, family, quorum)
    @position += 1
  }
}

// Makes the entry at one place right for `state`.
fn Queue.refresh(edit self, place: Place, state: State, family: Tree, quorum: Quorum) {
  claim @is_right_at(place, state, family, quorum) and @position == old @position
  claim every other: Place {
    other == place or identical(@entries.get(other), (old @entries).get(other))
  }

  _ = match wait_at(place, state, family, quorum) {
    some(wait) => @entries.put(place, wait)
    none => @entries.remove(place)
  }
}

// Returns none if the find isn't waiting, or isn't at this place because more sorters have seen it.
fn wait_at(place: Place, state: State, family: Tree, quorum: Quorum) -> Wait? {
  try state.finds.read(place.label, find => {
    if find.opinions.size != place.seen_by { return none }
    Wait.of(find.lineages(family), quorum)
  })
}

// The first waiting find that nobody holds, and that's new to this sorter.
pub fn Queue.choose(self, sorter: Str, branch: Lineage?, holds: Holds, state: State) -> Name? {
  // **Second looks.** It's the first that can be given, and none only if none can.
  claim every family: Tree {
    every quorum: Quorum {
      if @is_up_to_date(state, family, quorum) {
        (result is not some(label) or can_give(label, sorter, branch, holds, state, family, quorum))
          and every other: Name {
            if can_give(other, sorter, branch, holds, state, family, quorum) {
              result is some(label) and not is_ahead(other, label, state)
            }
          }
      }
    }
  }

  // Nobody is sent for a find that someone else has gone for, or that they've already seen.
  claim if result is some(label) {
    holds.holder_of(label, state) is none and state.opinion_of(label, sorter) is none
  }

  // Everyone else waits for this, so it mustn't weigh opinions to learn which finds are waiting.
  claim never uses Find.lineages

  proof @offers_what_can_be_given(sorter, branch, holds, state)
  @first_offer(sorter, branch, holds, state)?.label
}

fn Queue.first_offer(self, sorter: Str, branch: Lineage?, holds: Holds, state: State) -> Place? {
  claim if result is some(place) { @offers(place, sorter, branch, holds, state) }
  claim every other: Place {
    if @offers(other, sorter, branch, holds, state) {
      result is some(place) and not (other < place)
    }
  }

  spec all = @entries.entries()
  spec var done = 0
  for entry in @entries.iter() {
    invariant 0 <= done <= all.size and identical(_rest.entries(), all[done..])
    invariant every i in 0..done { not @offers(all[i].key, sorter, branch, holds, state) }

    // The loop's entry is the next in order, and is what a lookup of its place gives.
    prove identical(entry, all[done])
    prove identical(@entries.get(entry.key), some(entry.value))
    label = entry.key.label
    if entry.value.is_for(branch)
        and not state.has_seen(sorter, label)
        and holds.holder_of(label, state) is none {
      return entry.key
    }

    spec done += 1
  }

  none
}

// ## Proofs

// Whether the queue will be right once it has followed the changes that led to `state`.
// `State.record` keeps this true of every later state.
pub spec fn Queue.is_in_step(self, state: State, family: Tree, quorum: Quorum) -> Bool {
  @position <= state.latest_change and every place: Place {
    @is_right_at(place, state, family, quorum)
      or any number in @position + 1..=state.latest_change { may_concern(number, place, state) }
  }
}

// A change to one find, which is listed with its place, keeps a queue in step.
pub proof fn Queue.stays_in_step(
  self,
  before: State,
  after: State,
  label: Name,
  family: Tree,
  quorum: Quorum,
) {
  require after.latest_change == before.latest_change + 1
  require after.finds.differs_only_at(before.finds, label)
  require after.finds.row(label) is some(find)
    and after.places.row(after.latest_change) == Place { seen_by: find.opinions.size, label }
    and (before.finds.row(label) is not some(was)
      or 0 <= find.opinions.size - was.opinions.size <= 1)
  require every number in Int.min_value()..after.latest_change {
    after.places.row(number) is none or after.places.row(number) == before.places.row(number)
  }

  claim if @is_in_step(before, family, quorum) { @is_in_step(after, family, quorum) }
}

spec fn Queue.is_up_to_date(self, state: State, family: Tree, quorum: Quorum) -> Bool {
  @position == state.latest_change
    and every place: Place { @is_right_at(place, state, family, quorum) }
}

spec fn Queue.is_right_at(self, place: Place, state: State, family: Tree, quorum: Quorum) -> Bool {
  describes(@entries.get(place), opinions_at(place, state, family), quorum)
}

// The opinions that count for the find that's at this place. A place with no find has none, and
// so waits for nothing.
spec fn opinions_at(place: Place, state: State, family: Tree) -> [Lineage] {
  match state.finds.row(place.label) {
    some(find) if find.opinions.size == place.seen_by => counted(find, family)
    else => []
  }
}

// A change that's no longer listed may have been about any place.
spec fn may_concern(number: Int, place: Place, state: State) -> Bool {
  listed = state.places.row(number) else return true
  place.label == listed.label and listed.seen_by - 1 <= place.seen_by <= listed.seen_by
}

spec fn Queue.offers(
  self,
  place: Place,
  sorter: Str,
  branch: Lineage?,
  holds: Holds,
  state: State,
) -> Bool {
  @entries.get(place) is some(wait)
    and wait.is_for(branch)
    and state.opinion_of(place.label, sorter) is none
    and holds.holder_of(place.label, state) is none
}

proof fn Queue.offers_what_can_be_given(
  self,
  sorter: Str,
  branch: Lineage?,
  holds: Holds,
  state: State,
) {
  claim every family: Tree {
    every quorum: Quorum {
      if @is_up_to_date(state, family, quorum) {
        (every label: Name {
          if can_give(label, sorter, branch, holds, state, family, quorum) {
            @offers(place_of(label, state), sorter, branch, holds, state)
          }
        })
          and every place: Place {
            if @offers(place, sorter, branch, holds, state) {
              place == place_of(place.label, state)
                and can_give(place.label, sorter, branch, holds, state, family, quorum)
            }
          }
      }
    }
  }
}

spec fn place_of(label: Name, state: State) -> Place {
  Place { seen_by: state.finds.row(label)?.opinions.size else 0, label }
}

spec fn can_give(
  label: Name,
  sorter: Str,
  branch: Lineage?,
  holds: Holds,
  state: State,
  family: Tree,
  quorum: Quorum,
) -> Bool {
  state.finds.row(label) is some(find)
    and waits(branch, counted(find, family), quorum)
    and not find.opinions.has(sorter)
    and holds.holder_of(label, state) is none
}

// The order of waiting finds: the fewest sorters first, and then by label.
spec fn is_ahead(a: Name, b: Name, state: State) -> Bool {
  (of_a, of_b) =
    (state.finds.row(a)?.opinions.size else 0, state.finds.row(b)?.opinions.size else 0)
  of_a < of_b or (of_a == of_b and a < b)
}
