// Takes generated steps in both the broker and model.tests, and compares every reply and notice.
import server/scenarios { close, write_file }
import ../model { Family, Group, Link, Listing, Model, Said, Sorter, Specialist, Team }
import ./helpers {
  asks_for, complaint_about, Ending, log_in, ping, send, start_with_quorum, stop, subscribe,
  with_server,
}

with scenarios

type Label = f1 | f2
type SmallRevision = Int where 1 <= it <= 3
type Links = List<(Group, Group)>

type Step =
  | say(Sorter, Label, Group?, SmallRevision?)
  | relabel(Link, wrong: Label, right: Label)
  | toggle(Group)
  | list(Group)
  | next(Link, Group?)
  | release(Link)
  | reconnect(Link)
  | restart(
    Ending,
    revised_tree: Links?,
    revised_quorum: SmallRevision?,
    relisted: (Sorter, Listing)?,
  )

fn subscribe_as_modeled(edit specialist: Specialist, name: Str, branch: Group, rules: Model) {
  for notice in subscribe(edit specialist, name, branch).lines() {
    [_, _, find, agreed, _] = notice.words().list() else panic("that isn't a notice")
    expect agreed == (rules.agreed(find)?.name else "-")
  }

  expect specialist.trays[branch] == rules.tray(branch)
}

// The opinions have gone through these stages, each of which changed one find at most.
fn expect_up_to_date(edit specialist: Specialist, name: Str, stages: [Model]) {
  heard = ping(edit specialist, name)
  for branch, tray in specialist.trays { expect tray == stages[stages.size - 1].tray(branch) }

  // All the notices for one stage come before any for the next.
  var unread = heard.lines()
  for stage in 1..stages.size {
    (before, rules) = (stages[stage - 1], stages[stage])
    due = specialist.trays.map((branch, _) => {
      (branch, Label.all.flat_map(find => rules.notices(before, branch, find.name)))
    })

    count = due.sum(((_, notices)) => notices.size)
    for (branch, notices) in due {
      told = unread.first_items(count).filter(notice => notice.words().get(1) == branch.name)
      expect told.join("\n") == notices.join("\n")
    }

    unread.remove_range(0, count)
  }

  expect unread.is_empty()
}

fn expect_shown(rules: Model, find: Str) {
  latest = rules.current(find)
  lines = latest.map(said => "OPINION {said.sorter} {said.group?.name else "-"} {said.revision}\n")
  expect send("val", "SHOW {find}")
    == if latest.is_empty() {
      "ERR no_such_find"
    } else {
      "{lines.join("")}OK {rules.agreed(find)?.name else "-"}"
    }
}

fn with_branch(verb: Str, branch: Group?) -> Text { "{verb} {branch?.name else ""}" }

fn expect_waiting(rules: Model, branch: Group?) {
  lines = rules.waiting(branch).map(find => {
    "FIND {find} {rules.agreed(find)?.name else "-"} {rules.holder(find) else "-"}\n"
  })

  expect send("val", with_branch("WAITING", branch)) == "{lines.join("")}OK {lines.size}"
}

fn connection_of(link: Link) -> Text {
  link.person.name + if link.is_spare { " again" } else { "" }
}

fn ask_for_next(edit rules: Model, link: Link, branch: Group?) {
  sorter = rules.team.name_of(link.person) else return
  expect send(connection_of(link), with_branch("NEXT", branch))
    == if rules.team.listing(link.person) is :retired {
      "ERR not_a_sorter"
    } else {
      "OK {rules.next(link, sorter, branch) else "-"}"
    }
}

fn release(edit rules: Model, link: Link) {
  expect match rules.team.listing(link.person) {
    :removed => true
    :retired => send(connection_of(link), "RELEASE") == "ERR not_a_sorter"
    :unchanged | :renamed => {
      was_holding = rules.holds.swap_remove(link) is not none
      send(connection_of(link), "RELEASE") == if was_holding { "OK" } else { "ERR not_holding" }
    }
  }
}

fn reconnect(edit rules: Model, link: Link) {
  if rules.team.listing(link.person) is :removed { return }
  close(connection_of(link))
  rules.holds.swap_remove(link)
  log_in([connection_of(link)])
}

fn say(edit rules: Model, person: Sorter, find: Str, group: Group?, number: SmallRevision?) {
  sorter = rules.team.name_of(person) else return
  revision = number else (rules.latest(sorter, find)?.revision else 0) + 1
  said = Said { sorter, find, revision, group }

  command = if group is some(named) { "IDENTIFY {find} {named.name}" } else { "WITHDRAW {find}" }
  reply = send(person.name, if number is none { command } else { "{command} {revision}" })
  if rules.team.listing(person) is :retired {
    expect reply == "ERR not_a_sorter"
  } else {
    rules.history.push(said)
    rules.holds.retain((link, held) => link.person != person or held != find)
    expect reply
      == if rules.latest(sorter, find) == said { "OK {revision}" } else { "ERR superseded" }
  }

  expect_shown(rules, find)
}

// Adds a stage for each statement that the command makes.
fn relabel(edit rules: Model, edit stages: List<Model>, link: Link, wrong: Str, right: Str) {
  sorter = rules.team.name_of(link.person) else return
  reply = send(connection_of(link), "RELABEL {wrong} {right}")
  if rules.team.listing(link.person) is :retired {
    expect reply == "ERR not_a_sorter"
  } else {
    corrections = rules.corrections(sorter, wrong, right) catch objection {
      expect reply == "ERR {objection.name}"
      []
    }

    if corrections.last() is some(moved) { expect reply == "OK {moved.revision}" }
    for said in corrections {
      rules.history.push(said)
      rules.holds.retain((holder, held) => holder.person != link.person or held != said.find)
      stages.push(rules)
    }
  }

  for find in [wrong, right] { expect_shown(rules, find) }
}

// Val subscribes to nothing, so no notice comes between her replies.
const specialists_on_file = "sue tom val"

fn everyone(team: Team) -> List<Str> {
  sorters = Sorter.all.filter(person => team.listing(person) is not :removed)
  sorters.map(person => person.name) + specialists_on_file.words().list()
}

fn spare_links(team: Team) -> List<Link> {
  sorters = Sorter.all.filter(person => team.listing(person) is not :removed)
  sorters.map(person => Link { person, is_spare: true })
}

fn file_for(team: Team) -> Text {
  others = specialists_on_file.words().map(name => "{name} 0 the-secret-token-of-{name}")
  (team.lines() + others).join("\n")
}

// The operator changes one line of the members file, and puts it back if the broker won't start.
fn relist(edit rules: Model, person: Sorter, listing: Listing) {
  var team = copy rules.team
  team.listings[person] = listing
  strays = rules.strays(team)
  if strays.is_empty() {
    rules.team = team
  } else {
    complaint = complaint_about("members.txt", file_for(team))
    expect strays.any(said => asks_for(complaint, said.sorter, said.find))
  }
}

// Starts the broker again with the model's files and quorum. Returns Sue, who follows every branch.
fn start_as_modeled(rules: Model) -> Specialist {
  write_file("tree.txt", rules.family.outline())
  write_file("members.txt", file_for(rules.team))
  start_with_quorum(rules.quorum)
  log_in(everyone(rules.team))
  for link in spare_links(rules.team) { log_in([connection_of(link)]) }

  groups = rules.family.walk().map(((group, _)) => {
    "GROUP {group.name} {rules.family.parents.get(group)?.name else "-"}\n"
  })

  expect send("sue", "TREE") == "{groups.join("")}OK"
  for find in Label.all { expect_shown(rules, find.name) }

  var sue = Specialist {}
  for branch in Group.all { subscribe_as_modeled(edit sue, "sue", branch, rules) }
  sue
}

// Sue follows every branch whenever the broker is running, and Tom comes and goes.
fn expect_model_to_agree(family: Family, quorum: Int, steps: [Step]) {
  with_server(() => {
    var rules = Model { family, quorum }
    var sue = start_as_modeled(rules), tom = Specialist {}
    for step in steps {
      var stages: List<Model> = [rules]
      match step {
        :say(sorter, find, group, number) => say(edit rules, sorter, find.name, group, number)
        :relabel(link, wrong, right) =>
          relabel(edit rules, edit stages, link, wrong.name, right.name)
        :toggle(branch) if tom.trays.has(branch) => {
          expect send("tom", "UNSUBSCRIBE {branch.name}") == "OK"
          tom.trays.swap_remove(branch)
        }
        :toggle(branch) => subscribe_as_modeled(edit tom, "tom", branch, rules)
        :list(branch) => expect_waiting(rules, branch)
        :next(link, branch) => ask_for_next(edit rules, link, branch)
        :release(link) => release(edit rules, link)
        :reconnect(link) => reconnect(edit rules, link)
        :restart(ending, revised_tree, revised_quorum, relisted) => {
          if revised_tree is some(links) { rules.family = Family.of(links) }
          rules.quorum = revised_quorum else rules.quorum
          stop(ending, everyone(rules.team))
          for link in spare_links(rules.team) { close(connection_of(link)) }
          rules.holds.clear()
          if relisted is some((person, listing)) { relist(edit rules, person, listing) }
          sue = start_as_modeled(rules)
          tom = Specialist {}
          stages.clear()
        }
      }

      stages.push(rules)
      expect_up_to_date(edit sue, "sue", stages)
      expect_up_to_date(edit tom, "tom", stages)
      expect_waiting(rules, none)
    }
  })
}

// ## Tests

test "the broker agrees with the model" (links: Links?, quorum: SmallRevision, steps: List<Step>) {
  expect_model_to_agree(links.map(it => Family.of(it)) else Family.sample(), quorum, steps)
}

// In each round one sorter speaks, the broker stops, and one sorter's line is changed.
type Rounds = List<(Sorter, Label, Group?, Ending, Sorter, Listing)> where it.size <= 10

// The steps above seldom change the line of someone who has spoken, and here every round may.
test "the broker agrees with the model while its members change" (rounds: Rounds) {
  steps = rounds.flat_map(((speaker, find, group, ending, person, listing)) => {
    [Step.say(speaker, find, group, none), :restart(ending, none, none, (person, listing))]
  })

  expect_model_to_agree(Family.sample(), 2, steps)
}

// In each round one sorter speaks, one connection asks for a find, and one may let go of its own.
type Looks = List<(Sorter, Label, Group?, Link, Group?, Link?)> where it.size <= 20

// The steps above seldom have two holds at once, or a hold that lasts until its sorter speaks.
test "the broker agrees with the model while finds are held" (quorum: SmallRevision, looks: Looks) {
  steps = looks.flat_map(((speaker, find, group, link, branch, releaser)) => {
    ending: Step = if releaser is some(other) { :release(other) } else { :list(branch else :fish) }
    [Step.say(speaker, find, group, none), :next(link, branch), ending]
  })

  expect_model_to_agree(Family.sample(), quorum, steps)
}

// In each round one sorter speaks, one connection asks for a find, and that sorter moves an
// opinion.
type Corrections = List<(Link, Label, Group?, SmallRevision?, Link, Label, Label)>
  where it.size <= 12

// The steps above seldom have a sorter move an opinion that they really have.
test "the broker agrees with the model while labels are corrected" (
  quorum: SmallRevision,
  corrections: Corrections,
) {
  steps = corrections.flat_map(((link, find, group, number, asker, wrong, right)) => {
    [Step.say(link.person, find, group, number), :next(asker, none), :relabel(link, wrong, right)]
  })

  expect_model_to_agree(Family.sample(), quorum, steps)
}
