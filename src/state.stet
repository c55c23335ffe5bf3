// The stored data.
import server/saved_state
import server/store
import ./names { Name }
import ./refusal { Refusal }
import ./tree { Lineage, Tree }

const max_finds = 200_000

// The group that each sorter last named.
pub data Find { opinions: Map<Text, Name> = Map() }

pub fn Find.lineages(self, family: Tree) -> List<Lineage> {
  @opinions.map((_, group) => family.groups.get(group) else panic("main checks the saved groups"))
}

pub type State { pub readonly finds: store.Table<Name, Find> = store.Table(max_rows: max_finds) }

pub State is store.Tables

pub const database = saved_state.Database<State>.new()

pub State is saved_state.Stored {
  fn rules(_before: State, _after: State, edit _tx: saved_state.Tx) {}
}

pub fn State.record(edit self, label: Name, sorter: Str, group: Name) fails Refusal {
  if @finds.size() >= max_finds and not @finds.has(label) { fail Refusal.full }
  var find = @finds.get(label) else Find {}
  find.opinions[sorter] = group
  @finds.put(label, find)
}
