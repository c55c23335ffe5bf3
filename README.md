# Finds for the Right Specialist

A broker that routes excavated shells and bones by the sorters' current agreement on what they are. Sorters say what a find is, as broadly or narrowly as they can. Specialists subscribe to branches of a family tree, and hear when a find enters theirs, leaves it or is disputed across its edge. Opinions are saved, so a dig can outlast a power cut.

## Running it

    stet build
    cat > members.txt <<END
    ana 1 example-token-of-ana
    ben 1 example-token-of-ben
    sue 0 example-token-of-sue
    END
    tmp/main --listen 127.0.0.1:7000 --tree example/tree.txt --members members.txt

| Option | |
|-|-|
| `--tree FILE` | One group on each line, indented with spaces under the group that it's in. `#` begins a comment. |
| `--members FILE` | One person on each line: a name, 1 for a sorter or 0 for a specialist, and a token. Make real tokens with `openssl rand -hex 16`. |
| `--quorum N` | The fewest opinions that can place a find in a group. It's 2 by default. |
| `--backlog N` | How many changes a subscriber may fall behind before being cut off. It's 100,000 by default. |
| `--data DIR` | Where opinions are saved. It's `data` by default. |

The connection isn't encrypted, so have distant specialists come through an SSH tunnel, a VPN or a TLS proxy.

Each person connects with something like `nc 127.0.0.1 7000`. Here `>` is what they type:

    ana> LOGIN example-token-of-ana
    ana  OK ana sorter
    ben> LOGIN example-token-of-ben
    ben  OK ben sorter
    sue> LOGIN example-token-of-sue
    sue  OK sue specialist
    sue> SUBSCRIBE bivalve
    sue  OK 0
    ana> IDENTIFY tp2-14 perna_canaliculus
    ana  OK 1
    ben> IDENTIFY tp2-14 mussel
    ben  OK 1
    sue  ENTER bivalve tp2-14 mussel 1
    ben> IDENTIFY tp2-14 limpet
    ben  OK 2
    sue  LEAVE bivalve tp2-14 shellfish 0
    sue  DISPUTE bivalve tp2-14 shellfish 0

## How a find is placed

An opinion *supports* the group that it names, and each group above that. It's *against* a group that's neither above nor below the one it names. So "shellfish" is neither for nor against "mussel".

A find's *agreed group* is the most specific one whose support reaches the quorum and is at least twice what's against it. The find is in that group's branch, and in each branch above. It's *disputed* for a branch while one opinion supports the branch and another is against it, whether or not it's in the branch.

## The protocol

Each command is a line of UTF-8. Its reply ends with a line that begins with `OK` or `ERR`. A find or a group is named by one word, in which capitals make no difference, and `-` in a reply means no group.

| Command | Reply |
|-|-|
| `LOGIN token` | `OK name role`. This comes first, and if it's refused the connection is closed. |
| `IDENTIFY find group [revision]` | `OK revision`, once it's on disk. It's for sorters, and replaces their earlier opinion of the find. |
| `WITHDRAW find [revision]` | The same, and leaves them with no opinion. |
| `SUBSCRIBE branch` | A notice for each find that's already in the branch or disputed, and then `OK count`. |
| `UNSUBSCRIBE branch` | `OK` |
| `SHOW find` | `OPINION sorter group revision` for each sorter, and then `OK agreed-group`. |
| `TREE` | `GROUP name parent` for each group, and then `OK`. |
| `PING` | `OK`. Like any reply, it follows the notices for all that was confirmed before the command. |

A notice is `EVENT branch find agreed-group count`. The event is `ENTER`, `LEAVE`, `DISPUTE` or `SETTLE`, which ends a dispute. The count is the finds now in the branch. Subscriptions end with their connection, so after reconnecting, subscribe again and start from nothing.

A *revision* numbers one sorter's opinions of one find, from 1 to 9 × 10^18, and the highest counts whenever it arrives. A program on a poor link should send one, such as the time, so that it can safely send again. Without one, an opinion gets the next number.

`ERR` is followed by a word from [src/refusal.stet](src/refusal.stet). After `ERR maybe_saved` or no reply, an opinion may or may not have been saved. If the broker ends a connection, it tries to send `BYE` and one of `behind`, `busy`, `shutdown`, `timeout` or `too_long`.

## What's proved

- The agreed group is the most specific one with enough support, and a find is never in two branches that don't overlap.
- A sorter's opinion of a find is replaced by one with a higher revision, and never by one with a lower. Recording it touches nobody else's.
- Adding an opinion never takes a find out of the group that it names or any within that, and never starts a dispute over a narrower one.
- Swapping two arrivals leaves a find with the same opinions, as long as each keeps its revision. The same opinions give the same agreed group and the same disputes.
- A subscription that's given a change reports exactly the entering, leaving, disputing and settling that happened.
- A running count that equals the finds in its branch still does after an opinion is recorded and the subscription follows that change. This takes the store library's word for how its tables work.

Every save is also checked as it runs, and refused if it drops an opinion or puts an earlier one in its place.

The rest is only tested. That includes the count that a subscription starts with, that each connection is given every change once and in order, the wording of replies and notices, logging in, reading the tree, and that confirmed opinions survive crashes and disk failures. The tests compare the whole server with a plain model, and test/full_size.py runs it with 200 sorters and 200,000 finds.

## The code

- **agreement**, **finds** and **subscription** have the rules and their proofs, and never wait.
- **state** has the saved opinions and the list of recent changes, which each connection's **feed** follows.
- **talk** handles a connection, with **protocol**, **names** and **members** to check what it sends.
- **main** reads the options and the **tree** into a **site**.
