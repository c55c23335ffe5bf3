// A slow, plain version of the rules, and a client that keeps track of its notices. Neither calls
// any of the broker's code.

// These are the names in samples.tests, but a Family can arrange them in any way.
pub type Group = shellfish | bivalve | mussel | pipi | limpet | fish | snapper

// A group with no parent is at the top.
pub data Family { parents: Map<Group, Group> = Map() }

// Gives each group its parent in turn, unless that would put the group inside itself.
pub fn Family.of(links: [(Group, Group)]) -> Family {
  var family = Family {}
  for (group, parent) in links {
    if not family.is_within(parent, group) { family.parents[group] = parent }
  }

  family
}

pub fn Family.sample() -> Family {
  Family.of([
    (:bivalve, :shellfish),
    (:mussel, :bivalve),
    (:pipi, :bivalve),
    (:limpet, :shellfish),
    (:snapper, :fish),
  ])
}

fn Family.is_within(self, group: Group, branch: Group) -> Bool {
  group == branch or (@parents.get(group) is some(above) and @is_within(above, branch))
}

fn Family.is_against(self, opinion: Group, group: Group) -> Bool {
  not @is_within(opinion, group) and not @is_within(group, opinion)
}

// The groups below `parent`, each before its own children, and how far down each one is.
pub fn Family.walk(self, parent: Group? = none, depth: Int = 0) -> List<(Group, Int)> {
  children = Group.all.filter(group => @parents.get(group) == parent)
  children.flat_map(child => [(child, depth)] + @walk(child, depth + 1))
}

pub fn Family.outline(self) -> Text {
  @walk().map(((group, depth)) => "{"  ".repeat(depth)}{group.name}\n").join("")
}

pub type Sorter = ana | ben | cam | dee

// What the operator has done with a sorter's line in the members file.
pub type Listing = unchanged | renamed | retired | removed

pub data Team { listings: Map<Sorter, Listing> = Map() }

pub fn Team.listing(self, person: Sorter) -> Listing { @listings.get(person) else :unchanged }

pub fn Team.name_of(self, person: Sorter) -> Text? {
  match @listing(person) {
    :unchanged | :retired => person.name
    :renamed => person.name.upper_ascii()
    :removed => none
  }
}

pub fn Team.has(self, name: Str) -> Bool { Sorter.all.any(person => @name_of(person) == name) }

// Each person keeps their token, whatever they're called.
pub fn Team.lines(self) -> List<Text> {
  Sorter.all.filter_map(person => {
    role = if @listing(person) is :retired { 0 } else { 1 }
    "{try @name_of(person)} {role} the-secret-token-of-{person.name}"
  })
}

pub data Said { sorter: Text, find: Text, revision: Int, group: Group? }

// Each sorter has two connections, and this is one of them.
pub data Link { person: Sorter, is_spare: Bool = false }

// Everything that was ever said, including what came too late to count.
pub data Model {
  history: List<Said> = [],
  family: Family = Family.sample(),
  quorum: Int = 2,
  team: Team = Team {},
  holds: Map<Link, Text> = Map(),
}

pub fn Model.latest(self, sorter: Str, find: Str) -> Said? {
  theirs = @history.filter(said => said.sorter == sorter and said.find == find)
  theirs.max_by(said => (said.revision, said.group?.name else ""))
}

// The latest that was said of a find under each name, in the order of the names.
pub fn Model.current(self, find: Str) -> List<Said> {
  Set.of(@history.map(said => said.sorter)).keys().sorted().filter_map(name => @latest(name, find))
}

fn Model.opinions(self, find: Str) -> List<Group> { @current(find).filter_map(said => said.group) }

// The opinions that would count, though they belong to nobody in this team.
pub fn Model.strays(self, team: Team) -> List<Said> {
  @history.filter(said => {
    @latest(said.sorter, said.find) == said and said.group is not none and not team.has(said.sorter)
  })
}

pub fn Model.agreed(self, find: Str) -> Group? {
  opinions = @opinions(find)
  supported = Group.all.filter(group => {
    support = opinions.count(opinion => @family.is_within(opinion, group))
    support >= @quorum
      and support >= 2 * opinions.count(opinion => @family.is_against(opinion, group))
  })

  supported.first_where(group => supported.all(other => @family.is_within(group, other)))
}

fn Model.is_waiting(self, find: Str, branch: Group) -> Bool {
  @opinions(find).any(opinion => @family.is_within(opinion, branch))
    and (@agreed(find) is not some(group) or (group != branch and @family.is_within(branch, group)))
}

// The finds that are waiting for a branch, or with none for any, in their order.
pub fn Model.waiting(self, branch: Group?) -> List<Text> {
  branches = Group.all.filter(group => branch is none or branch == group)
  finds = Set.of(@history.map(said => said.find)).keys()
  waiting = finds.filter(find => branches.any(group => @is_waiting(find, group)))
  waiting.sorted_by(find => (@current(find).size, find.bytes))
}

pub fn Model.holder(self, find: Str) -> Text? {
  link = try @holds.keys().first_where(link => @holds[link] == find)
  @team.name_of(link.person)
}

pub fn Model.next(edit self, link: Link, sorter: Str, branch: Group?) -> Text? {
  @holds.swap_remove(link)
  free = @waiting(branch).filter(find => @holder(find) is none and @latest(sorter, find) is none)
  find = try free.first()
  @holds[link] = find
  find
}

pub type Objection = no_opinion | has_opinion

// What a RELABEL says on its sorter's behalf, in order.
pub fn Model.corrections(self, sorter: Str, wrong: Str, right: Str) -> List<Said> {
  mistyped = @latest(sorter, wrong) else fail Objection.no_opinion
  if mistyped.group is none { fail Objection.no_opinion }
  if wrong != right and @latest(sorter, right)?.group is not none { fail Objection.has_opinion }
  withdrawal = Said { ..mistyped, revision: mistyped.revision + 1, group: none }
  next = (@latest(sorter, right)?.revision else 0) + 1
  moved = Said { ..mistyped, find: right, revision: max(mistyped.revision, next) }
  if wrong == right { [moved] } else { [withdrawal, moved] }
}

// The finds that are in a branch, and those that are disputed across its edge.
pub data Tray { inside: Set<Text> = Set(), disputed: Set<Text> = Set() }

pub fn Model.tray(self, branch: Group) -> Tray {
  var tray = Tray {}
  for find in Set.of(@history.map(said => said.find)) {
    opinions = @opinions(find)
    if @agreed(find) is some(group) and @family.is_within(group, branch) { tray.inside.add(find) }
    if opinions.any(opinion => @family.is_within(opinion, branch))
        and opinions.any(opinion => @family.is_against(opinion, branch)) {
      tray.disputed.add(find)
    }
  }

  tray
}

// What a branch's specialist hears about a find when the opinions go from `before` to these.
pub fn Model.notices(self, before: Model, branch: Group, find: Str) -> List<Text> {
  (was, now) = (before.tray(branch), @tray(branch))
  var events = List<Text>()
  if now.inside.has(find) != was.inside.has(find) {
    events.push(if now.inside.has(find) { "ENTER" } else { "LEAVE" })
  }

  if now.disputed.has(find) != was.disputed.has(find) {
    events.push(if now.disputed.has(find) { "DISPUTE" } else { "SETTLE" })
  }

  events.map(
    event => "{event} {branch.name} {find} {@agreed(find)?.name else "-"} {now.inside.size}"
  )
}

pub data Specialist { trays: Map<Group, Tray> = Map() }

// Each notice has to be news, and to carry the right count.
pub fn Specialist.hear(edit self, notices: Str) {
  for line in notices.lines() {
    [event, branch, find, _, count] = line.words().list() else panic("that isn't a notice")
    edit tray =
      @trays.get(Group.from_name(branch) else panic("no such group")) else panic("not subscribed")
    expect tray.inside.has(find) == (event == "LEAVE") or event is "DISPUTE" | "SETTLE"
    expect tray.disputed.has(find) == (event == "SETTLE") or event is "ENTER" | "LEAVE"
    match event {
      "ENTER" => _ = tray.inside.add(find)
      "LEAVE" => _ = tray.inside.swap_remove(find)
      "DISPUTE" => _ = tray.disputed.add(find)
      "SETTLE" => _ = tray.disputed.swap_remove(find)
      else => panic("no such event")
    }

    expect count == "{tray.inside.size}"
  }
}
