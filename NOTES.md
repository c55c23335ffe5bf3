# Notes

## Open questions about the spec
None.

## Rules that must always hold
1. A find goes to the most specific group that enough opinions support.
2. Only my latest opinion of a find counts, and nobody else can change it.
3. Naming a broad group never counts against a species within it.
4. The same opinions and withdrawals, however they arrived, give the same groups, the same disputes and the same waiting finds in the same order.
5. I hear whenever a find enters my branch, leaves it or is disputed across its edge, and my running count equals the finds that are in it.
6. An opinion that the broker confirmed is never lost.
7. While the broker runs, every opinion that counts belongs to someone in the members file. A start that's refused for this loses nothing: with the name put back, every answer is as it was.
8. No find is ever held twice at once, and none stays held by a connection that has ended.
9. I'm never given a find that I've already identified or withdrawn, and I get `OK -` only when no free waiting find is new to me.
10. `RELABEL` never loses one of my opinions, or lowers the revision of the one that it moves. After `OK` that one counts under the right label, and whatever fails, it's never left under both labels or under neither.
11. Someone else's slow link never gets me disconnected.

## Other rules
- The name of a find or a group has only Unicode's letters, marks, numbers, punctuation and symbols, none of them invisible. Names are sent back with their case folded, so `Maße` is `masse`, and no two groups may share one.
- If a sorter gives two opinions of a find the same revision, the group whose name sorts last counts, and a withdrawal loses to any group. Sending the opinion that already counts, with its revision, gets `OK` again, unless the broker gave it a revision past 9 × 10^18, which gets `ERR bad_arguments`.
- A find that moves between groups inside a branch causes no notice for that branch.
- When one opinion causes two notices for a branch, `ENTER` or `LEAVE` comes first.
- Any member may subscribe to any branch and see every opinion, and may have several connections.
- A client is dropped after 30 seconds of silence before its login, or 60 in the middle of a line. Once logged in, it may be silent between lines for as long as it likes. One that reads nothing for 60 seconds is dropped, unless all that's waiting for it fits in the connection's buffers. The broker only sees progress in large steps, so a very slow reader counts as reading nothing.
- The tree, the members and the quorum are read at startup, and the saved opinions are weighed by the new ones. The broker won't start if the tree lacks a group that a current opinion names. If a sorter's name is missing too, that is reported first.
- A command is refused first for `bad_arguments`, then for `not_a_sorter`, then for `no_such_group`, and only then for a reason of its own. A refused command changes no opinion or hold, though one that gets `ERR maybe_saved` may have.
- A statement ends its sorter's hold at the moment that it starts to count. So the hold stays while it's being saved, and after `ERR try_later`.
- A connection has ended once the broker finds that it has. So a link that dies silently keeps its hold until TCP gives up on it, and one that's closed during a save keeps it until the save is over.
- With 200,000 finds of up to ten opinions each, a lone `NEXT` answers within a second. So do twenty at once, unless their sorters have each seen tens of thousands of the finds that are still waiting. A long `WAITING` stalls no other connection.
