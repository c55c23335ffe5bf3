# Finds for the Right Specialist

This is a server for an archaeological dig. A team of *sorters* works through thousands of fragments of shell and bone, called *finds*, and each find has to reach the distant *specialist* who studies its kind. The server, called the *broker*, keeps track of which find belongs to whom as the sorters change their minds.

Each sorter tells the broker what they think a find is, as broadly as "shellfish" or as narrowly as one species. The broker puts the find in the most specific group of a family tree that enough of them support. A specialist subscribes to a branch of that tree, and hears whenever a find enters it, leaves it or is disputed across its edge. Opinions are saved on disk, so a dig can outlast a power cut.

## Try it

In the project's folder, build the broker, list who may connect, and start it. Each line of the list has a name, then 1 for a sorter or 0 for a specialist, and then the token that they log in with. These tokens are only for trying it out.

    stet build
    cat > members.txt <<END
    ana 1 example-token-of-ana
    ben 1 example-token-of-ben
    cy 1 example-token-of-cy
    sue 0 example-token-of-sue
    END
    tmp/main --listen 127.0.0.1:7000 --tree example/tree.txt --members members.txt

It logs a few notes about its new data folder, and prints `listening on 127.0.0.1:7000`. Leave it running, and open three more terminals, for ana, ben and sue. In each, connect with `nc 127.0.0.1 7000`. If you don't have `nc`, this does the same in bash:

    exec 3<>/dev/tcp/127.0.0.1/7000; cat <&3 & cat >&3

Below, each line begins with whose terminal it's in. Type what follows a `>`, and the other lines are what the broker sends. Log in within 30 seconds of connecting.

    ana> LOGIN example-token-of-ana
    ana  OK ana sorter
    ben> LOGIN example-token-of-ben
    ben  OK ben sorter
    sue> LOGIN example-token-of-sue
    sue  OK sue specialist
    sue> SUBSCRIBE bivalve
    sue  OK 0
    ana> IDENTIFY tp2-14 perna_canaliculus
    ana  OK 1
    ben> IDENTIFY tp2-14 mussel
    ben  OK 1
    sue  ENTER bivalve tp2-14 mussel 1
    ben> IDENTIFY tp2-14 limpet
    ben  OK 2
    sue  LEAVE bivalve tp2-14 shellfish 0
    sue  DISPUTE bivalve tp2-14 shellfish 0

ana takes the find labeled tp2-14 for a green-lipped mussel, and ben only says that it's a mussel. That's two opinions in support of "mussel", so sue hears that it has entered her branch, which now has one find. Then ben decides that it's a limpet. The two now agree only that it's a shellfish, so sue hears that it has left her branch and is disputed. The number in a sorter's `OK` counts their opinions of that find.

The example goes on under [Second looks](#second-looks) and [Correcting a label](#correcting-a-label). Ctrl-C stops the broker. To run the example again from the start, stop it and delete the `data` folder. Before you use it for a real dig, read [Memory](#memory) and [Limits](#limits).

## What's proved, and what's only tested

The broker is written in Stet, whose compiler proves claims about the code for every input. These rules are proved:

- A find goes to the most specific group that enough opinions support, and naming a broad group never counts against a species within it.
- Only each sorter's latest opinion counts, and nobody else can change it. If the sorters number their opinions and withdrawals, the order in which those arrive makes no difference, unless the broker is full.
- A subscription works out exactly which finds entered its branch, left it, or began or ceased to be disputed. Its count equals the finds in the branch each time that it catches up.
- A sorter gets `OK` only once their opinion is saved, and it then gives way only to a later one of theirs.
- A mistyped label is corrected in one save, which never replaces another opinion.
- A sorter who asks for a find to look at is never given one that someone else holds, or one that they've already seen.

The proofs are about what the broker decides and saves. They take the store library's word for how its tables work, and that a change is on disk when it says so. They don't say how soon an answer comes, or rule out a panic.

These parts are only tested:

- The broker reads its options, the tree's indentation and the members file correctly.
- A token gives the right name and role, and a wrong one is refused.
- Each command is read correctly, and a good one isn't refused before its rule is applied.
- The replies and notices are worded correctly, and each is sent once and in order.
- A subscriber catches up whenever they should, and `WAITING` lists the right finds in order.
- The rules survive a crash, a failing disk and a shortage of memory.

`stet prove --thorough` checks the proofs, and `stet test --thorough --scripts` runs the tests. [The proofs in detail](#the-proofs-in-detail) says just where each proof stops. The rest of this page has the fine points.

## Options

| Option | Meaning |
|-|-|
| `--listen HOST:PORT` | Where sorters and specialists connect. |
| `--tree FILE` | One group on each line, indented with spaces under the group that it's in. `#` begins a comment. |
| `--members FILE` | One person on each line: a name, 1 for a sorter or 0 for a specialist, and a token. Make real tokens with `openssl rand -hex 16`. |
| `--quorum N` | The fewest opinions that can place a find in a group. It's 2 by default. |
| `--backlog N` | How many changes a subscriber may fall behind before being cut off. It's 100,000 by default, and a `RELABEL` is two. See [Limits](#readers-and-speed) before you change it. |
| `--data DIR` | Where opinions are saved. It's `data` by default. |

## How a find is placed

An opinion *supports* the group that it names, and each group above that. It's *against* a group that's neither above nor below the one it names. So "shellfish" is neither for nor against "mussel".

A find's *agreed group* is the most specific one whose support reaches the quorum and is at least twice what's against it. The find is in that group's branch, and in each branch above. It's *disputed* for a branch while one opinion supports the branch and another is against it, whether or not it's in the branch.

## Second looks

Sorters can ask for the finds that need another look. In the example above, tp2-14 now does, and so will a find that only ana has seen. cy connects, and asks for them in turn. She can't locate the first, so she passes on it with `WITHDRAW`:

    ana> IDENTIFY tp2-15 paphies
    ana  OK 1
    cy>  LOGIN example-token-of-cy
    cy   OK cy sorter
    cy>  NEXT bivalve
    cy   OK tp2-15
    sue> WAITING bivalve
    sue  FIND tp2-15 - cy
    sue  FIND tp2-14 shellfish -
    sue  OK 2
    cy>  WITHDRAW tp2-15
    cy   OK 1
    cy>  NEXT bivalve
    cy   OK tp2-14
    cy>  IDENTIFY tp2-14 mussel
    cy   OK 1
    sue  ENTER bivalve tp2-14 mussel 1
    cy>  NEXT bivalve
    cy   OK -

A find is *waiting* for a branch while an opinion supports the branch, and its agreed group is none or is strictly above the branch. So it isn't waiting for a branch that it's in, or once it's agreed to be something else. Those that the fewest sorters have seen come first, counting withdrawals. Ties go by the bytes of the label, so `f10` is before `f2`.

A connection *holds* the find that `NEXT` gave it, and nobody else is given that find meanwhile. It holds one at most, though a sorter may have several connections. A hold has no time limit, and ends only when:

- the connection sends `NEXT` or `RELEASE`,
- the holder identifies or withdraws the find, or moves an opinion to it with `RELABEL`, on any of their connections, or
- the connection ends, or the broker stops.

It stays even if the find stops waiting, and stops nobody from identifying or withdrawing.

## Correcting a label

To finish the example, ben also looks at tp2-15, but mistypes its label. He corrects that in one step:

    ben> IDENTIFY tp2-51 paphies
    ben  OK 1
    ben> RELABEL tp2-51 tp2-15
    ben  OK 1
    sue  ENTER bivalve tp2-15 paphies 2

`RELABEL` never replaces another of his opinions. So to swap two labels, he goes by way of a spare one, waiting for each `OK`: `RELABEL d1 spare`, `RELABEL d2 d1` and `RELABEL spare d2`. The spare label stays as an empty find, and can be used for the next swap. If the broker is too full for a new label, he can `IDENTIFY` each of the two again.

## Changing the members

Edit the members file, and restart the broker. Opinions belong to a name, and names are compared exactly, so `Ana` isn't `ana`. The broker won't start while a current opinion that names a group belongs to a name that isn't in the file. It exits with code 2 and changes no opinion, and standard error gives the name and one such find. Put the name back, with either role, and every answer is as it was.

- **To retire a sorter,** keep their line, with role 0 and a new token. Their opinions go on counting.
- **A name can be changed or removed only once its opinions are withdrawn.** Log in as a sorter under the old name, and `WITHDRAW` each one. `SHOW` still lists those withdrawals. A name that never spoke can be changed or removed at any time.
- **Two names in the file are always taken as two people.** Someone who's given a second name while their first still has opinions can count twice.

## The protocol

Each command is a line of UTF-8. Its reply ends with a line that begins with `OK` or `ERR`. A find or a group is named by one word, in which capitals make no difference, and `-` in a reply means no group, no find or no holder.

A client may send many commands without waiting, and each reply is sent as soon as it's ready. It has to read while it sends a large upload, and stay connected until the last reply, since the broker runs no more commands once it can't send one.

| Command | Reply |
|-|-|
| `LOGIN token` | `OK name role`. This comes first, and if it's refused the connection is closed. |
| `IDENTIFY find group [revision]` | `OK revision`, once it's on disk. It's for sorters, and replaces their earlier opinion of the find. |
| `WITHDRAW find [revision]` | The same, and leaves them with no opinion. |
| `RELABEL wrong right` | `OK revision`, with the revision under `right`, once it's on disk. It's for sorters, and moves their opinion: it's withdrawn under `wrong`, and then put under `right`, which may be a new label. Both are saved together. The withdrawal gets their next revision under `wrong`. The opinion keeps its revision, or gets their next one under `right` if that's higher. If they have no opinion that names a group under `wrong`, it's `ERR no_opinion`. If they already have one under a different `right`, even of the same group, it's `ERR has_opinion`. If the two labels are the same, the opinion stays, its revision goes up by one, and no notice is sent. |
| `SUBSCRIBE branch` | A notice for each find that's already in the branch or disputed, and then `OK count`. |
| `UNSUBSCRIBE branch` | `OK` |
| `SHOW find` | `OPINION sorter group revision` for each sorter, and then `OK agreed-group`. |
| `WAITING [branch]` | `FIND find agreed-group holder` for each find that's waiting for the branch, or without one for any, and then `OK count`. The list is in order and of one moment, with no notice inside it. |
| `NEXT [branch]` | It's for sorters, and first ends this connection's hold. Then `OK find` gives the first of those finds that nobody holds and that this sorter has never identified or withdrawn, and the connection holds it. If there's none, it's `OK -`. |
| `RELEASE` | It's for sorters. `OK` ends this connection's hold, and without one it's `ERR not_holding`. |
| `TREE` | `GROUP name parent` for each group, and then `OK`. |
| `PING` | `OK`. Like any reply, it follows the notices for all that was confirmed before the command. |

A notice is `EVENT branch find agreed-group count`. The event is `ENTER`, `LEAVE`, `DISPUTE` or `SETTLE`, which ends a dispute. The count is the finds now in the branch. Subscriptions end with their connection, so after reconnecting, subscribe again and start from nothing.

A *revision* numbers one sorter's opinions of one find, and the highest counts whenever it arrives. A sorter may give any from 1 to 9 × 10^18. A program on a poor link should send one, such as the time, so that it can safely send again. Without one, an opinion gets the next number when the broker comes to it, even if that's past the limit.

`ERR` is followed by a word from [src/refusal.stet](src/refusal.stet). After `ERR maybe_saved` or no reply, an opinion may or may not have been saved. A `RELABEL` that was saved gets `ERR no_opinion` if it's sent again, unless there's an opinion under `wrong` once more. If the broker ends a connection, it tries to send `BYE` and one of `behind`, `busy`, `shutdown`, `timeout` or `too_long`.

### Slow readers

A client that reads slowly holds up nobody else, but it gets `BYE behind` in two cases:

- It's a subscriber, and has fallen more than `--backlog` changes behind.
- Memory is short, the broker is waiting for it to read a list or notices, and the dig has had more than 100 changes since the moment that those show. Memory is short once 70% of [the limit](#memory) is in use. A list has to keep its own copy of what changes while it's being read, and this frees that for the sorters.

So in a quiet dig a slow reader is kept, unless it's [very slow](#readers-and-speed). `BYE behind` may come in the middle of a list, in place of its `OK`, though never in the middle of a line. All that came before it is right, but the list is incomplete, so reconnect and ask again.

## Memory

The broker keeps the whole dig in memory. Its limit is `STET_MEMORY`, as in `STET_MEMORY=250M tmp/main …`, or else all that the machine has. At 70% of the limit it begins to cut off slow readers, and at 75% it answers opinions with `ERR try_later`.

An upload takes much more memory than the same dig does at rest, so set the limit for the upload. These figures were measured with a hundred sorters uploading 200,000 finds, with labels of 20 bytes, species from the example tree and the default backlog. Under these limits every opinion got `OK`.

| Opinions of each find | After a restart | Peak during the upload | Set at least |
|-|-|-|-|
| Two that agree | 80 MB | 130 MB | `STET_MEMORY=200M` |
| Two that leave it waiting | 105 MB | 155 MB | `STET_MEMORY=250M` |
| Ten | 370 MB | 585 MB | `STET_MEMORY=900M` |

Longer labels take more, and with 200 bytes each the second row peaked at 260 MB. A slow reader adds to the peak too, until it's cut off. For a dig of another shape, measure its peak and allow at least half as much again.

A dig that nearly filled its limit under an older broker needs a higher limit now, since the broker also keeps an index of the groups and a queue of the waiting finds. The dig in the second row used to take 75 MB after a restart.

## Limits

### Sizes

- The broker holds 200,000 finds, and then answers `ERR full` for new ones.
- A find exists from the first time a sorter identifies or withdraws it, and is never removed, even once every opinion is withdrawn. So `WITHDRAW` of an unknown label makes a find for good, and one sorter can fill the broker.
- The name of a find or a group has at most 200 bytes, and a line has at most 1,024.

### Running the broker

- Stop the broker before you replace its data folder, as you would to restore a backup. Otherwise later opinions get `OK` and are lost.
- After you edit the tree, check it with `TREE`, since the broker accepts some slips. Commenting out a group's line can move its species to the group before it, and one extra space can do that to the group itself. A `#` cuts a name short, so `morph#1` is `morph`.
- Tokens must be long and random. The broker accepts short ones, and doesn't slow guesses that come from the loopback address, as they do through a tunnel.
- The connection isn't encrypted, so have distant specialists come through an SSH tunnel, a VPN or a TLS proxy.

### Labels and names

- Labels that only look alike are different finds, as `tp2-14` is with a hyphen and with an en dash. With a space instead, `WITHDRAW tp2 14` reads 14 as a revision of the find `tp2`.
- Members' names that only look alike are different people too, such as `René` with its accent typed in two ways. In `WAITING`, a member named `-` looks like no holder.
- `RELABEL` leaves a withdrawal under the wrong label. So if a real find has that label, `NEXT` never gives it to that sorter.

### Revisions

- A revision past 9 × 10^18, which the broker can give, gets `ERR bad_arguments` when it's sent back.
- Revisions aren't compared with the clock. After one from a clock that was far in the future, the sorter gets `ERR superseded` for that find until they leave the number out or send a higher one.
- Without revisions, an upload that's still running can replace a correction that was sent on another connection, even after the correction got `OK`.

### Readers and speed

- A tiny backlog cuts off even subscribers who read promptly. With twenty sorters uploading, `--backlog 5` did and `--backlog 20` didn't.
- A large backlog takes memory. Each change takes about 20 bytes for each opinion of its find, so lower it if many sorters see every find. It's kept even with no subscribers, and doesn't give way when memory is short. If it fills the memory, nearly every opinion gets `ERR try_later` until a restart.
- When memory is short, every slow reader whose list is out of date is cut off, and not just the oldest. The broker can't tell a slow link from a client that pauses for a moment, so in a dig that itself fills 70% of the memory, any long list may be cut off during an upload.
- A client that reads a long list at less than about 10 KB a second may be dropped, as if it had stopped reading.
- `NEXT` looks only at the finds that are waiting, and other connections wait while it steps over those that it can't give. With 200,000 of up to ten opinions each, that takes a few milliseconds if they're waiting for other branches, and up to about a fifth of a second if the sorter has seen them all. Those times add up when several sorters ask at once.
- `SUBSCRIBE` takes about a millisecond for a small branch, however large the dig is. It goes through the whole dig for a branch with opinions of more than a few thousand finds, and `WAITING` always does.

### Digs that were begun with an older broker

Older brokers accepted some characters that are now refused, such as invisible ones.

- A dig whose current opinions name a group with such a character can't be opened, whether or not the tree has that name.
- A find whose label has one is listed by `WAITING` and given out by `NEXT`, but every command that names it gets `ERR bad_arguments`, even `WITHDRAW` and `RELABEL`. So its opinions go on counting as they are, their sorters can't be renamed or removed, and nobody can pass on it. To get past it, leave one connection holding it, and work on another. That has to be done again whenever the holding connection ends.

## The proofs in detail

Each rule leaves out the parts that are [only tested](#whats-proved-and-whats-only-tested), and those in its last column.

| Rule | What's proved | What else is left out |
|-|-|-|
| Most specific | The agreed group is the most specific one in the tree with enough support. A find is counted in that group's branch and those above it, and in no others. | |
| Latest | A sorter's valid `IDENTIFY` or `WITHDRAW` is `superseded` if their saved opinion has a higher revision, or the same one and a group that sorts later. It's `full` if there's no room for a new find. Neither refusal changes anything. Otherwise it replaces what they'd said of the find. | |
| Nobody else | An opinion is saved only under the name of the sorter who logged in, and changes nobody else's. A connection reads no opinions until it has logged in. | |
| Members only | The broker serves nobody, and saves no opinion, until it has checked that every opinion that counts is a member's. Whatever a member then says, that stays true. The check finds a name missing only if it has an opinion that counts. | It's only tested that the check is given all that was saved, that a refused start exits with 2, and that every answer is as it was once the name is put back. |
| Broad opinions | Naming a group never takes a find out of that group, or starts a dispute over a narrower one. It takes the find out of a narrower group only if your earlier opinion supported that group. | |
| Any order | The same numbered opinions and withdrawals, in any order and with any repeats, give each find the same agreed group and disputes. It also waits for the same branches, and has been seen by as many sorters. | This doesn't hold for `RELABEL`, for opinions with no revision, or once the broker is full. There the order matters. |
| Notices | Each opinion or withdrawal that's accepted adds one change to the backlog. From that change, a subscription works out exactly the entering, leaving, disputing and settling that happened. | |
| Running count | Your count starts as the finds in your branch, and equals them again each time your connection catches up with the backlog. If it has fallen too far behind, catching up fails, and gives no wrong count. | It's only tested that a connection catches up whenever it should, without going back to older opinions, and is cut off with `BYE behind` when it can't. |
| Never lost | `OK` to an opinion, a withdrawal or a `RELABEL` comes only once it's saved, and gives the saved revision. No save drops an opinion, or replaces it with an earlier one or the loser of a tie. | |
| Corrections | `RELABEL` puts your opinion under the right label and, if the labels differ, a withdrawal under the wrong one. The withdrawal gets its next revision, and the opinion the higher of its own and the right label's next. Both are in one save, and no other opinion changes. The backlog keeps both changes, the wrong label's first, however small it is. It never replaces another of your opinions. It's `no_opinion` just when you have none to move, otherwise `has_opinion` just when the labels differ and you have one under the right label, and otherwise `full` just when there's no room for that label. No refusal changes anything. | |
| Waiting | A find counts as waiting just when "Second looks", above, says that it is. | It's only tested that `WAITING` lists those finds, in order and with their holders. |
| Second looks | `NEXT` ends your old hold, and chooses the first waiting find that nobody holds and that's new to you, going by the latest saved opinions. It chooses none only if there's no such find. No other connection can act in between. Nothing else makes a hold, and a refused `NEXT` changes none. | It chooses from a queue, which is proved to be right when it's made, and again whenever it catches up with the opinions, withdrawals and corrections since. It's only tested that the broker makes it from all that was saved, by the same tree and quorum. |
| Holds | A hold ends as soon as its sorter's opinion or withdrawal of the find is saved. | The rest is only tested: that `RELEASE` and the end of a connection end its hold, and that neither they nor `NEXT` end another connection's. |

Each save is also checked as it's made, and is refused if it would lose an opinion, or would edit a find without adding the change to the backlog.

## The tests in detail

- The whole server is compared with a plain model, reply by reply and notice by notice, on generated trees. Between steps it may be stopped, killed or lose power, and come back with another tree or quorum, or with a sorter renamed, retired or removed. Each sorter has two connections, which take and release finds and correct labels.
- Opinions arrive in the middle of long listings, both in set orders and in races.
- Memory runs short while a client is slow over each kind of list, or over notices. test/slow_readers.py has a hundred sorters upload past four slow readers, in the built broker with 200 MB.
- Sorters ask for finds all at once, while the disk is slow or full, and on connections that end in five different ways.
- Two connections move one opinion at once, or two opinions to one label, and one moves an opinion that's still being saved.
- A save meets a crash, a power loss, a full disk or a failed sync at each of its steps, both for a statement and for a `RELABEL`.
- A crash in the middle of an upload takes no reply or notice that came before the last save.
- No token is sent to anyone, logged or saved.
- test/full_size.py runs the built broker with 200 sorters and 200,000 finds, has specialists join while finds are being rerouted, and renames a sorter. Then it lists all 200,000 as waiting, and has every sorter ask for second looks, each of which has to come within a second. Last, fifty sorters correct labels at once, and one is refused a new label since the broker is full.
- test/large_dig.py times second looks in a full dig where few finds are waiting, and where all are waiting for another branch. Then it times 1,000 subscriptions to species, and checks every notice. test/drawn_branches.py does that for the branches of a drawn tree.
- The scripts in slow/ have the slow readers list the waiting finds, time `NEXT` with ten opinions of each find, and upload a full dig under each limit in [Memory](#memory). The gate doesn't run them. Run each in an empty folder, with the built broker's path in `PROGRAM` and a free port in `PORT`.

## The code

- **agreement**, **finds**, **subscription**, **waiting**, **queue** and **holds** have the rules and their proofs, and never wait.
- **state** has the saved opinions and the list of recent changes, which each connection's **feed** follows. Its longer proofs are in src/proofs/.
- **second_looks** shares the queue and the holds among the connections, and answers the commands about waiting finds.
- **talk** handles a connection, with **protocol**, **names** and **members** to check what it sends, and **wire** to write to it.
- **main** reads the options and the **tree** into a **site**, and checks the saved opinions against it.

The tests that run the whole broker are in src/scenes/, with a file for each subject and their shared steps in helpers.tests. Those about starting it are in src/main.tests. The scripts share test/broker.py.
