// Sends one connection the notices for its subscriptions. Each connection reads the state's list of
// changes at its own pace, so a slow one holds up nobody else.
import server/listener { Connection, EndReason }
import ./agreement { agreed_group, Quorum }
import ./names { Name }
import ./protocol { max_line_size }
import ./refusal { Refusal }
import ./site { Site }
import ./state { database, no_rows_in_branch, one_row_less, rows_in_branch, State }
import ./subscription { Change, Subscription }
import ./tree { Lineage, name_of, Tree }
import ./wire

// A listing of up to this many finds keeps their labels in memory. A longer one goes through the
// whole dig instead, which needs none.
const max_labels = 5_000

pub type Feed {
  subscriptions: Map<Name, Subscription> = Map(),
  position: Int = 0,  // The number of the last change that every subscription has followed.
}

// The client hasn't been told of a change that's no longer kept, so its counts can't be trusted.
pub data FellBehind {}

pub fn Feed.new() -> Feed { Feed {} }

// Waits for the client's next line, and sends notices until it comes.
pub fn Feed.read_line(edit self, edit connection: Connection) -> List<u8> {
  claim never uses wire.send

  if @subscriptions.is_empty() {
    connection.mark_idle()
    return connection.read_line(max_line_size)
  }

  loop {
    @catch_up(edit connection, database.state())
    position = @position
    news = database.watch(state => state.latest_change > position) catch _ {
      fail EndReason.aborted
    }

    connection.mark_idle()
    return connection.read_line_or(max_line_size, news.key, () => news.is_due()) else continue
  }
}

// Sends the notices for every change that led to `state`.
pub fn Feed.catch_up(edit self, edit connection: Connection, state: State) {
  // **Running count.** Each count that was in step ends up equal to the finds in its branch.
  claim if succeeds {
    every family: Tree {
      if (old self).is_in_step(state, family) { @is_up_to_date(state, family) }
    }
  }

  claim @has_same_branches(old self)

  // A client is cut off only for missing a change that's no longer listed.
  claim if fails FellBehind(_) { not state.has_changes_after(old @position) }

  var batch = ""
  if not @subscriptions.is_empty() {
    for number in @position + 1..=state.latest_change {
      invariant @has_same_branches(old self)
      invariant every earlier in @position + 1..number { state.changes.row(earlier) is not none }
      invariant every group, it in @subscriptions {
        it.count
          == (old @subscriptions)[group].count
            + state.net_entries(it.branch, it.quorum, @position, number - 1)
      }

      change = state.changes.get(number) else fail FellBehind {}
      @follow(edit batch, change)
      wire.pace(edit connection, edit batch, state)
    }
  }

  if not batch.is_empty() { wire.send_unless_too_slow(edit connection, batch, state) }
  @position = state.latest_change
}

// Starts a subscription, and returns its count. The client hears about the finds that are already
// there as if each had just been identified, so it counts them like any others.
pub fn Feed.subscribe(
  edit self,
  edit connection: Connection,
  site: Site,
  state: State,
  group: Name,
) -> Int {
  // **Running count.** It starts as the finds in the branch, and the other counts keep up.
  claim if succeeds {
    @subscriptions.get(group) is some(added)
      and added.branch == site.tree.groups[group]
      and added.quorum == site.quorum
      and added.count == result
      and result == state.finds_in_branch(site.tree.groups[group], site.quorum, site.tree)
  }

  claim if succeeds and (old self).is_in_step(state, site.tree) { @is_up_to_date(state, site.tree) }

  claim every other: Name { other == group or @has_same_branch(old self, other) }

  // It's refused only for a group that isn't in the tree or is already followed.
  claim (fails Refusal(_)) == (not site.tree.groups.has(group) or (old @subscriptions).has(group))
  claim if fails Refusal(_) { identical(self, old self) }

  site.check_group(group)
  if @subscriptions.has(group) { fail Refusal.already_subscribed }

  // The listing and the position come from one state, so no change is missed or counted twice.
  @catch_up(edit connection, state)
  branch = site.tree.lineage(group)
  subscription = list_branch(edit connection, state, branch, site.quorum, site.tree)
  @subscriptions[group] = subscription
  subscription.count
}

// Sends a notice for each find that's in a branch or disputed, and returns the subscription that
// has counted them.
fn list_branch(
  edit connection: Connection,
  state: State,
  branch: Lineage,
  quorum: Quorum,
  family: Tree,
) -> Subscription {
  proved require not branch.is_empty()
  claim if succeeds {
    result.branch == branch
      and result.quorum == quorum
      and result.count == state.finds_in_branch(branch, quorum, family)
  }

  var subscription = Subscription(branch, quorum), batch = ""
  spec var unlisted = state.finds.contents()
  proof state.finds_are_counted_row_by_row(branch, quorum, family)
  if state.suggested_for(branch, family, max_labels) is some(labels) {
    // The branch is small, so only the finds that someone has suggested for it are looked up.
    for done, label in labels {
      invariant every other: Name {
        identical(
          unlisted.get(other),
          if labels[..done].has(other) { none } else { state.finds.row(other) },
        )
      }

      invariant subscription.count + rows_in_branch(unlisted, branch, quorum, family)
        == state.finds_in_branch(branch, quorum, family)

      spec unlisted = unlisted.without(label)

      after = state.finds.read(label, find => find.lineages(family)) else panic("it's indexed")
      add_notices(edit batch, edit subscription, Change { find: label, before: [], after })
      wire.pace(edit connection, edit batch, state)
    }

    proof no_rows_in_branch(unlisted, branch, quorum, family)
  } else {
    // It has too many finds to keep their labels, so this goes through the whole dig.
    for row in state.finds.all() {
      invariant subscription.branch == branch and subscription.quorum == quorum
      invariant every label: Name { identical(unlisted.get(label), _rest.rows_left().get(label)) }
      invariant subscription.count + rows_in_branch(unlisted, branch, quorum, family)
        == state.finds_in_branch(branch, quorum, family)

      prove identical(unlisted.get(row.key()), some(row.value()))
      proof one_row_less(unlisted, row.key(), branch, quorum, family)
      spec unlisted = unlisted.without(row.key())

      after = row.value().lineages(family)
      add_notices(edit batch, edit subscription, Change { find: row.key(), before: [], after })
      wire.pace(edit connection, edit batch, state)
    }
  }

  wire.send_unless_too_slow(edit connection, batch, state)
  subscription
}

pub fn Feed.unsubscribe(edit self, group: Name) fails Refusal {
  claim fails == not (old @subscriptions).has(group)
  claim not @subscriptions.has(group) and @position == old @position
  claim every other: Name {
    other == group or identical(@subscriptions.get(other), (old @subscriptions).get(other))
  }

  if not @subscriptions.has(group) { fail Refusal.not_subscribed }
  @subscriptions.retain((name, _) => name != group)
}

fn Feed.follow(edit self, edit batch: Text, change: Change) {
  claim @position == old @position and @has_same_branches(old self)
  claim every group, it in @subscriptions {
    it.count == (old @subscriptions)[group].count + change.net_entries(it.branch, it.quorum)
  }

  for _, edit subscription in @subscriptions { add_notices(edit batch, edit subscription, change) }
}

fn add_notices(edit batch: Text, edit subscription: Subscription, change: Change) {
  claim subscription.branch == old subscription.branch
    and subscription.quorum == old subscription.quorum
  claim subscription.count
    == old subscription.count + change.net_entries(subscription.branch, subscription.quorum)

  for event in subscription.follow(change) {
    agreed = agreed_group(change.after, subscription.quorum)
    batch.add("{event.name.upper_ascii()} {name_of(subscription.branch)} {change.find} ")
    batch.add("{name_of(agreed)} {subscription.count}\n")
  }
}

// ## Proofs

// Whether each count will be right once it has followed the changes that led to `state`.
// `State.record` keeps this true of every later state.
spec fn Feed.is_in_step(self, state: State, family: Tree) -> Bool {
  every _, subscription in @subscriptions { state.accounts_for(subscription, @position, family) }
}

spec fn Feed.is_up_to_date(self, state: State, family: Tree) -> Bool {
  @position == state.latest_change and every _, it in @subscriptions {
    it.count == state.finds_in_branch(it.branch, it.quorum, family)
  }
}

spec fn Feed.has_same_branches(self, other: Feed) -> Bool {
  every group: Name { @has_same_branch(other, group) }
}

spec fn Feed.has_same_branch(self, other: Feed, group: Name) -> Bool {
  (ours, theirs) = (@subscriptions.get(group), other.subscriptions.get(group))
  ours?.branch == theirs?.branch and ours?.quorum == theirs?.quorum
}
