// The stored data, and the rule that every change to it has to follow.
import server/saved_state
import server/store
import ./finds { Find, Opinion, Revision }
import ./names { Name }
import ./refusal { Refusal }

const max_finds = 200_000

pub type State { pub readonly finds: store.Table<Name, Find> = store.Table(max_rows: max_finds) }

pub State is store.Tables

pub const database = saved_state.Database<State>.new()

pub State is saved_state.Stored {
  fn rules(before: State, after: State, edit tx: saved_state.Tx) {
    nothing_is_lost =
      after.finds.all_changes(before.finds, (_, was, now) => keeps_opinions(was, now))
    tx.guard_rule("an opinion gives way only to a later one from its sorter", nothing_is_lost)
  }
}

fn keeps_opinions(was: Find?, now: Find?) -> Bool {
  earlier = was else return true
  later = now else return false
  earlier.opinions.all((sorter, held) => {
    later.opinions.get(sorter) is some(opinion) and opinion.revision >= held.revision
  })
}

// What a sorter says about a find. With no group it's a withdrawal, and with no revision it comes
// after whatever they've said so far.
pub data Statement { find: Name, group: Name?, revision: Revision? }

// Returns the opinion's revision.
pub fn State.record(edit self, sorter: Str, statement: Statement) -> Revision fails Refusal {
  if @finds.size() >= max_finds and not @finds.has(statement.find) { fail Refusal.full }
  var find = @finds.get(statement.find) else Find()
  revision = statement.revision else find.next_revision(sorter)
  if not find.record(sorter, Opinion { revision, group: statement.group }) {
    fail Refusal.superseded
  }

  @finds.put(statement.find, find)
  revision
}
