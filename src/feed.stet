// Sends one connection the notices for its subscriptions. Each connection reads the state's list of
// changes at its own pace, so a slow one holds up nobody else.
import tasks
import server/listener { Connection, EndReason }
import ./agreement { agreed_group }
import ./names { Name }
import ./protocol { max_line_size }
import ./refusal { Refusal }
import ./site { Site }
import ./state { database, State }
import ./subscription { Change, Subscription }
import ./tree { name_of }

// Notices are sent in batches of about this many bytes.
const batch_size = 16 << 10

pub type Feed {
  subscriptions: Map<Name, Subscription> = Map(),
  position: Int = 0,  // The number of the last change that every subscription has followed.
}

// The client hasn't been told of a change that's no longer kept, so its counts can't be trusted.
pub data FellBehind {}

pub fn Feed.new() -> Feed { Feed {} }

// Waits for the client's next line, and sends notices until it comes.
pub fn Feed.read_line(edit self, edit connection: Connection) -> List<u8> {
  if @subscriptions.is_empty() {
    connection.mark_idle()
    return connection.read_line(max_line_size)
  }

  loop {
    @catch_up(edit connection, database.state())
    position = @position
    news = database.watch(state => state.latest_change > position) catch _ {
      fail EndReason.aborted
    }

    connection.mark_idle()
    return connection.read_line_or(max_line_size, news.key, () => news.is_due()) else continue
  }
}

// Sends the notices for every change that led to `state`.
pub fn Feed.catch_up(edit self, edit connection: Connection, state: State) {
  var batch = ""
  if not @subscriptions.is_empty() {
    for number in @position + 1..=state.latest_change {
      change = state.changes.get(number) else fail FellBehind {}
      for _, edit subscription in @subscriptions {
        add_notices(edit batch, edit subscription, change)
      }

      pace(edit connection, edit batch)
    }
  }

  if not batch.is_empty() { connection.send(batch) }
  @position = state.latest_change
}

// Starts a subscription, and returns its count. The client hears about the finds that are already
// there as if each had just been identified, so it counts them like any others.
pub fn Feed.subscribe(
  edit self,
  edit connection: Connection,
  site: Site,
  state: State,
  group: Name,
) -> Int {
  site.check_group(group)
  if @subscriptions.has(group) { fail Refusal.already_subscribed }

  // The listing and the position come from one state, so no change is missed or counted twice.
  @catch_up(edit connection, state)

  var subscription = Subscription(site.tree.lineage(group), site.quorum), batch = ""
  for row in state.finds.all() {
    change = Change { find: row.key(), before: [], after: row.value().lineages(site.tree) }
    add_notices(edit batch, edit subscription, change)
    pace(edit connection, edit batch)
  }

  connection.send(batch)
  @subscriptions[group] = subscription
  subscription.count
}

pub fn Feed.unsubscribe(edit self, group: Name) fails Refusal {
  if not @subscriptions.has(group) { fail Refusal.not_subscribed }
  @subscriptions.retain((name, _) => name != group)
}

fn add_notices(edit batch: Text, edit subscription: Subscription, change: Change) {
  for event in subscription.follow(change) {
    agreed = agreed_group(change.after, subscription.quorum)
    batch.add("{event.name.upper_ascii()} {name_of(subscription.branch)} {change.find} ")
    batch.add("{name_of(agreed)} {subscription.count}\n")
  }
}

// Sends the batch if it's full, and gives the other connections their turn.
fn pace(edit connection: Connection, edit batch: Text) {
  if batch.size >= batch_size {
    connection.send(batch)
    batch.clear()
  }

  if not tasks.yield_now() { fail EndReason.aborted }
}
