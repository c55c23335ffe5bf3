// The stored data, and the rules that every change to it has to follow.
part proofs/any_order, proofs/broad_opinions, proofs/counts

import server/saved_state
import server/store
import ./agreement { Quorum }
import ./finds { counted, Find, Opinion, outranks, Revision }
import ./names { Name }
import ./queue { Queue }
import ./refusal { Refusal }
import ./subscription { Change, Subscription }
import ./tree { Lineage, Tree }

const max_finds = 200_000

// A statement is one change, and a RELABEL is one for each of its labels.
const max_changes_per_save = 2

// The queue catches up at every command, so it's only behind by the changes that were saved
// together.
const max_places = 10_000

// A find's place in the order of second looks: how many sorters have seen it, and then its label.
pub data Place { seen_by: Int, label: Name }

pub Place is Ordered

// How many changes are kept for the clients that have yet to be told of them.
pub type Backlog = Int where it >= 1

// A find is indexed under each group that one of its opinions names.
pub data FindIndexes { group: store.Index<Name> }

pub FindIndexes is store.Indexes<Name, Find> {
  fn add_keys(edit self, _label: Name, find: Find) {
    claim every name: Name {
      @group.has(name)
        == ((old @group).has(name) or find.opinions.values().any(it => it.group == name))
    }

    for opinion in find.opinions.values() {
      if opinion.group is some(name) { @group.add(name) }
    }
  }
}

// Only opinions are saved. Where they put a find is worked out as it's needed, so that's still
// right after the tree or the quorum is revised.
pub type State {
  pub readonly finds: store.Table<Name, Find, store.InMemory, FindIndexes> =
    store.Table(max_rows: max_finds),

  // The recent changes, by number. No subscription outlives a restart, so these needn't either.
  pub readonly changes: store.Table<Int, Change, store.Unsaved> = store.Table(),
  pub readonly latest_change: Int = 0,

  // Where each recent change left its find, for the queue. The backlog may be too short for that.
  pub readonly places: store.Table<Int, Place, store.Unsaved> = store.Table(),
}

pub State is store.Tables

pub const database = saved_state.Database<State>.new()

pub State is saved_state.Stored {
  fn rules(before: State, after: State, edit tx: saved_state.Tx) {
    nothing_is_lost =
      after.finds.all_changes(before.finds, (_, was, now) => keeps_opinions(was, now))
    kept_opinions =
      tx.keeps_rule("an opinion gives way only to a later one from its sorter", nothing_is_lost)
    proved require kept_opinions

    // An edit that wasn't listed would leave the specialists' counts wrong for good.
    edits_are_listed = after.finds.all_changes(before.finds, (label, _, _) => {
      after.lists(label, since: before.latest_change)
    })

    kept_listed = tx.keeps_rule("a find that's edited is listed as a new change", edits_are_listed)
    proved require kept_listed
  }
}

// Whether one of the changes after number `since` is about this find.
fn State.lists(self, label: Name, since: Int) -> Bool {
  claim result == any number in since + 1..=@latest_change { @changes.row(number)?.find == label }

  for number in since + 1..=@latest_change {
    if @changes.read(number, change => change.find == label) == true { return true }
  }

  false
}

fn keeps_opinions(was: Find?, now: Find?) -> Bool {
  earlier = was else return true
  later = now else return false
  earlier.opinions.all((sorter, held) => {
    later.opinions.get(sorter) is some(opinion) and rank(opinion) >= rank(held)
  })
}

// This doesn't use `Opinion.is_later_than`, so that it can catch a mistake there.
fn rank(opinion: Opinion) -> (Int, Str) { (opinion.revision, opinion.group else "") }

// What a sorter says about a find. With no group it's a withdrawal, and with no revision it comes
// after whatever they've said so far.
pub data Statement { find: Name, group: Name?, revision: Revision? }

// Returns the opinion's revision.
pub fn State.record(
  edit self,
  sorter: Str,
  statement: Statement,
  family: Tree,
  backlog: Backlog,
) -> Revision fails Refusal {
  // The statement is saved as this sorter's opinion of this find, and no other find changes.
  claim if succeeds {
    @opinion_of(statement.find, sorter) == Opinion { revision: result, group: statement.group }
  }

  claim @finds.differs_only_at(old @finds, statement.find)

  // No other sorter's opinion of it changes either.
  claim every other: Text {
    other == sorter
      or @opinion_of(statement.find, other) == (old self).opinion_of(statement.find, other)
  }

  // **Members only.** A member's statement never makes an outsider's opinion count.
  claim every people: Set<Text> {
    if (old self).counts_only(people) and people.has(sorter) { @counts_only(people) }
  }

  // This form lets a proof count the find's opinions before and after.
  claim if succeeds {
    @entries_of(statement.find)
      == map_with_entry((old self).entries_of(statement.find), sorter, Opinion {
        revision: result,
        group: statement.group,
      })
  }

  // **Latest.** It's refused just when there's no room for the find, or the sorter's opinion
  // outranks it. So the winner of a tie is accepted, and so is a repeat.
  spec held = (old self).opinion_of(statement.find, sorter)
  spec number = statement.revision else (held?.revision else 0) + 1
  spec has_room = (old @finds).size() < max_finds or (old @finds).has(statement.find)
  spec is_outranked = statement.revision is some(given)
    and held is some(opinion)
    and outranks(opinion, Opinion { revision: given, group: statement.group })
  claim if not has_room {
    fails Refusal.full
  } else if is_outranked {
    fails Refusal.superseded
  } else {
    succeeds and result == number
  }

  claim if fails { identical(self, old self) }

  // **Notices.** It lists one change, which has the find's opinions as they were and as they are.
  claim if succeeds {
    @latest_change == old @latest_change + 1
      and @lists_edit(@latest_change, statement.find, old self, family)
  }

  // The earlier changes stay as they are, apart from those that are now too old.
  claim if succeeds {
    every earlier in Int.min_value()..@latest_change {
      identical(
        @changes.row(earlier),
        if backlog <= @latest_change - earlier <= backlog + 1 {
          none
        } else {
          (old @changes).row(earlier)
        },
      )
    }
  }

  // **Running count.** No count is put out of step, however far behind it is.
  claim @keeps_counts_of(old self, family)

  // **Second looks.** Nor is the queue.
  claim every queue: Queue {
    every quorum: Quorum {
      if queue.is_in_step(old self, family, quorum) { queue.is_in_step(self, family, quorum) }
    }
  }

  last_saved = @latest_change
  revision = @apply(sorter, statement, family)
  @trim_backlog(backlog, last_saved)
  revision
}

// Moves a sorter's opinion from one label to another, and returns its revision there.
pub fn State.relabel(
  edit self,
  sorter: Str,
  wrong: Name,
  right: Name,
  family: Tree,
  backlog: Backlog,
) -> Revision fails Refusal {
  // **Corrections.** It's refused just when there's no opinion to move, another is in its way or
  // there's no room for it, and then neither label changes.
  spec mistyped = (old self).opinion_of(wrong, sorter)
  claim if mistyped?.group is none {
    fails Refusal.no_opinion
  } else if wrong != right and (old self).opinion_of(right, sorter)?.group is not none {
    fails Refusal.has_opinion
  } else if (old @finds).size() >= max_finds and not (old @finds).has(right) {
    fails Refusal.full
  } else {
    next = ((old self).opinion_of(right, sorter)?.revision else 0) + 1
    succeeds and mistyped is some(held) and result == max(held.revision, next)
  }

  claim if fails { identical(self, old self) }

  // The opinion counts under the right label, whatever the wrong one is.
  claim if succeeds {
    @opinion_of(right, sorter) == Opinion { revision: result, group: mistyped?.group }
  }

  claim if succeeds and wrong != right {
    mistyped is some(held)
      and @opinion_of(wrong, sorter) == Opinion { revision: held.revision + 1, group: none }
  }

  // It never costs the sorter an opinion: each one that it doesn't move stays as it was.
  claim every label: Name {
    held = (old self).opinion_of(label, sorter)
    label == wrong or held?.group is none or @opinion_of(label, sorter) == held
  }

  // Nor does it lower the moved one's revision, which would let an older opinion replace it.
  claim if succeeds and mistyped is some(held) {
    @opinion_of(right, sorter) is some(moved) and not outranks(held, moved)
  }

  // **Nobody else.** No other opinion changes, and so no outsider's comes to count.
  claim every label: Name {
    every other: Text {
      (other == sorter and (label == wrong or label == right))
        or @opinion_of(label, other) == (old self).opinion_of(label, other)
    }
  }

  claim every people: Set<Text> {
    if (old self).counts_only(people) { @counts_only(people) }
  }

  // No other find is made or changed.
  claim every label: Name {
    label == wrong or label == right or identical(@finds.row(label), (old @finds).row(label))
  }

  // **Notices.** It lists a change for the wrong label and then one for the right, or just one if
  // they're the same. So a client that was up to date isn't cut off, however small the backlog is.
  claim if succeeds {
    @latest_change == old @latest_change + (if wrong == right { 1 } else { 2 })
      and @lists_edit(old @latest_change + 1, wrong, old self, family)
      and @lists_edit(@latest_change, right, old self, family)
  }

  // **Running count.** No count is put out of step, however far behind it is.
  claim @keeps_counts_of(old self, family)

  // **Second looks.** Nor is the queue.
  claim every queue: Queue {
    every quorum: Quorum {
      if queue.is_in_step(old self, family, quorum) { queue.is_in_step(self, family, quorum) }
    }
  }

  moving = @finds.get(wrong)?.opinions.get(sorter) else fail Refusal.no_opinion
  group = moving.group else fail Refusal.no_opinion
  target = @finds.get(right) else Find()
  if wrong != right and target.opinions.get(sorter)?.group is not none { fail Refusal.has_opinion }
  @check_room(right)
  revision = max(moving.revision, target.next_revision(sorter))

  // If the labels are the same, a withdrawal would have specialists hear the find leave and return.
  last_saved = @latest_change
  if wrong != right {
    _ = @apply(sorter, Statement { find: wrong, group: none, revision: none }, family)
  }

  _ = @apply(sorter, Statement { find: right, group, revision }, family)
  @trim_backlog(backlog, last_saved)
  revision
}

// Makes a statement count, and lists the change for the subscribers and for the queue.
fn State.apply(edit self, sorter: Str, statement: Statement, family: Tree) -> Revision
    fails Refusal {
  claim @keeps_counts_of(old self, family)

  @check_room(statement.find)
  var find = @finds.get(statement.find) else Find()
  before = find.lineages(family)
  revision = statement.revision else find.next_revision(sorter)
  if not find.record(sorter, Opinion { revision, group: statement.group }) {
    fail Refusal.superseded
  }

  @finds.put(statement.find, find)
  @list_change(Change { find: statement.find, before, after: find.lineages(family) })
  @list_place(Place { seen_by: find.opinions.size, label: statement.find })
  prove every queue: Queue {
    every quorum: Quorum {
      if queue.is_in_step(old self, family, quorum) { queue.is_in_step(self, family, quorum) }
    }
  } by {
    queue.stays_in_step(old self, self, statement.find, family, quorum)
  }

  revision
}

fn State.list_change(edit self, take change: Change) {
  @latest_change += 1
  @changes.put(@latest_change, change)
}

// Notes where the latest change left its find.
fn State.list_place(edit self, take place: Place) {
  @places.put(@latest_change, place)
  @places.remove(@latest_change - max_places)
}

// Drops the changes that no longer fit in the backlog. No client can be told of those after number
// `last_saved` until all of them are saved, so they stay however small it is.
fn State.trim_backlog(edit self, backlog: Backlog, last_saved: Int) {
  claim every family: Tree { @keeps_counts_of(old self, family) }

  oldest_kept = min(@latest_change - backlog, last_saved) + 1

  // Earlier saves have dropped all but one save's worth, and `remove_range` would slow an upload.
  for number in oldest_kept - max_changes_per_save..oldest_kept { @changes.remove(number) }
}

// Returns the labels of the finds that have an opinion in support of a branch, in order, or none if
// there may be more than `limit`.
pub fn State.suggested_for(self, branch: Lineage, family: Tree, limit: Int) -> List<Name>? {
  proved require not branch.is_empty()
  claim if result is some(labels) { @are_all_suggested(labels, branch, family) }

  var labels = List<Name>()
  for name, lineage in family.groups {
    invariant every label: Name {
      every group: Name {
        if not _rest.has(group)
            and family.groups.get(group) is some(known)
            and known.starts_with(branch)
            and @finds.row(label) is some(find)
            and find.opinions.values().any(it => it.group == group) {
          labels.has(label)
        }
      }
    }

    if not lineage.starts_with(branch) { continue }
    if @finds.count_by(it => it.group, name) > limit - labels.size { return none }
    labels.append(@finds.all_with_key(it => it.group, name).keys())
  }

  labels.sort()
  labels.dedup()
  labels
}

// Whether the sorter has identified or withdrawn the find.
pub fn State.has_seen(self, sorter: Str, label: Name) -> Bool {
  claim result == (@opinion_of(label, sorter) is not none)

  @finds.read(label, find => find.opinions.has(sorter)) == true
}

fn State.check_room(self, label: Name) fails Refusal {
  if @finds.size() >= max_finds and not @finds.has(label) { fail Refusal.full }
}

// Looks for a sorter who isn't one of these people, and whose opinion of some find names a group.
// Returns the sorter and the find.
pub fn State.find_outsider(self, people: Set<Text>) -> (Text, Name)? {
  // **Members only.** None is missed, and nobody is reported for a withdrawal.
  claim match result {
    some((sorter, find)) => not people.has(sorter) and @opinion_of(find, sorter)?.group is not none
    none => @counts_only(people)
  }

  for row in @finds.all() {
    for sorter, opinion in row.value().opinions {
      if opinion.group is not none and not people.has(sorter) { return (sorter, row.key()) }
    }
  }

  none
}

// ## Proofs

// Whether every opinion that names a group belongs to one of these people.
pub spec fn State.counts_only(self, people: Set<Text>) -> Bool {
  every label: Name {
    every sorter: Text {
      @opinion_of(label, sorter)?.group is none or people.has(sorter)
    }
  }
}

pub spec fn State.opinion_of(self, find: Name, sorter: Str) -> Opinion? {
  (try @finds.row(find)).opinions.get(sorter)
}

// Whether the change with this number has the find's opinions as they were `earlier` and as they
// are.
spec fn State.lists_edit(self, number: Int, find: Name, earlier: State, family: Tree) -> Bool {
  @changes.row(number) is some(change)
    and change.find == find
    and change.before == earlier.counted_for(find, family)
    and change.after == @counted_for(find, family)
}

spec fn State.entries_of(self, find: Name) -> [MapEntry<Text, Opinion>] {
  if @finds.row(find) is some(row) { row.opinions.entry_list() } else { [] }
}

spec fn State.counted_for(self, find: Name, family: Tree) -> [Lineage] {
  if @finds.row(find) is some(row) { counted(row, family) } else { [] }
}
