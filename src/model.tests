// A slow, plain version of the rules for the tree in samples.tests, and a client that keeps track
// of its notices. Neither calls any of the broker's code.

pub type Group = shellfish | bivalve | mussel | pipi | limpet | fish | snapper

table parent(group: Group) -> Group? {
  :shellfish or :fish => none
  :bivalve or :limpet => :shellfish
  :mussel or :pipi    => :bivalve
  :snapper            => :fish
}

fn is_within(group: Group, branch: Group) -> Bool {
  group == branch or (parent(group) is some(above) and is_within(above, branch))
}

fn is_against(opinion: Group, group: Group) -> Bool {
  not is_within(opinion, group) and not is_within(group, opinion)
}

pub data Said { sorter: Text, find: Text, revision: Int, group: Group? }

// Everything that was ever said, including what came too late to count.
pub data Model { history: List<Said> = [], quorum: Int = 2 }

pub fn Model.latest(self, sorter: Str, find: Str) -> Said? {
  theirs = @history.filter(said => said.sorter == sorter and said.find == find)
  theirs.max_by(said => (said.revision, said.group?.name else ""))
}

fn Model.opinions(self, find: Str) -> List<Group> {
  Set.of(@history.map(said => said.sorter))
    .keys()
    .filter_map(sorter => try @latest(sorter, find)?.group)
}

pub fn Model.agreed(self, find: Str) -> Group? {
  opinions = @opinions(find)
  supported = Group.all.filter(group => {
    support = opinions.count(opinion => is_within(opinion, group))
    support >= @quorum and support >= 2 * opinions.count(opinion => is_against(opinion, group))
  })

  supported.first_where(group => supported.all(other => is_within(group, other)))
}

// The finds that are in a branch, and those that are disputed across its edge.
pub data Tray { inside: Set<Text> = Set(), disputed: Set<Text> = Set() }

pub fn Model.tray(self, branch: Group) -> Tray {
  var tray = Tray {}
  for find in Set.of(@history.map(said => said.find)) {
    opinions = @opinions(find)
    if @agreed(find) is some(group) and is_within(group, branch) { tray.inside.add(find) }
    if opinions.any(opinion => is_within(opinion, branch))
        and opinions.any(opinion => is_against(opinion, branch)) {
      tray.disputed.add(find)
    }
  }

  tray
}

pub data Specialist { trays: Map<Group, Tray> = Map() }

// Each notice has to be news, and to carry the right count.
pub fn Specialist.hear(edit self, notices: Str) {
  for line in notices.lines() {
    [event, branch, find, _, count] = line.words().list() else panic("that isn't a notice")
    edit tray =
      @trays.get(Group.from_name(branch) else panic("no such group")) else panic("not subscribed")
    expect tray.inside.has(find) == (event == "LEAVE") or event is "DISPUTE" | "SETTLE"
    expect tray.disputed.has(find) == (event == "SETTLE") or event is "ENTER" | "LEAVE"
    match event {
      "ENTER" => _ = tray.inside.add(find)
      "LEAVE" => _ = tray.inside.swap_remove(find)
      "DISPUTE" => _ = tray.disputed.add(find)
      "SETTLE" => _ = tray.disputed.swap_remove(find)
      else => panic("no such event")
    }

    expect count == "{tray.inside.size}"
  }
}
