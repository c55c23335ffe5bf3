# Notes

## Open questions about the spec
- **How many opinions are "enough"?** Taken as a quorum (2, unless `--quorum` says otherwise), and at least twice as many as contradict the group. So two sorters outvote one, and three don't outvote two.
- **When is a find "disputed across its edge"?** Taken as whenever one opinion is inside the branch and another contradicts the branch, whichever side is winning. A find can be in a branch and disputed at once.
- **Is the "latest" opinion the last one made, or the last to arrive?** On an island's link they can differ. A sorter may number their opinions, and then the highest number counts whenever it arrives. Without numbers, the last that the broker comes to counts. So a correction on a second connection can get `OK`, and then be replaced by an older line in an upload that's still running. Should a number be required?
- **What if a sorter's clock was far in the future?** Their revision then outranks every true time, so for that find they get `ERR superseded` until they leave the number out or send a higher one. Revisions aren't compared with the broker's clock, since they needn't be times.
- **Does falling back to a broad group "count against" the species that the sorter named before?** Only their latest opinion counts, so they no longer support the species, and the find may leave it. That's taken as no worse than a withdrawal, and so not as counting against it.
- **Who may speak as a sorter?** The spec has no sign-in, but each sorter has to count once. So everyone logs in with a token from the operator's file.
- **Should the opinions of someone who's no longer a sorter count?** They do, since they belong to the name in the members file. So renaming a sorter, even from `ana` to `Ana`, lets them count twice and make a quorum alone. The broker could instead ignore such opinions, or refuse to start. To be rid of them today, log in as a sorter under the old name and withdraw each one.
- **Should a mistaken find be removable?** None is, even once every opinion is withdrawn. So one sorter's runaway script can use up all 200,000 places for good.
- **Should the backlog give way when memory is short?** It doesn't, and it's kept even with no subscribers. With 200 sorters on every find it filled a 256 MB limit by itself. Nearly every statement then gets `ERR try_later` until a restart, and a lower `--backlog` prevents it.

## Rules that must always hold
1. A find goes to the most specific group that enough opinions support.
2. Only my latest opinion of a find counts, and nobody else can change it.
3. Naming a broad group never counts against a species within it.
4. The same opinions give the same result in any order.
5. I hear whenever a find enters my branch, leaves it or is disputed across its edge.
6. My running count equals the finds that are in my branch.
7. An opinion that the broker confirmed is never lost.

## Other rules
- A find exists from the first time a sorter identifies or withdraws it, and is never removed. The broker holds 200,000, and then answers `ERR full` for new ones.
- A name has at most 200 bytes, and only Unicode's letters, marks, numbers, punctuation and symbols, none of them invisible. A line has at most 1,024 bytes. Names are sent back with their case folded, so `Maße` is `masse`, and no two groups may share one.
- If a sorter gives two opinions of a find the same revision, the group whose name sorts last counts, and a withdrawal loses to any group. Sending the opinion that already counts, with its revision, gets `OK` again.
- A find that moves between groups inside a branch causes no notice for that branch.
- When one opinion causes two notices for a branch, `ENTER` or `LEAVE` comes first.
- Any member may subscribe to any branch and see every opinion, and may have several connections.
- A client is dropped after 30 seconds of silence before its login, or 60 in the middle of a line. Once logged in, it may be silent between lines for as long as it likes. One that reads nothing of what's waiting for 60 seconds is dropped.
- The tree, the members and the quorum are read at startup, and the saved opinions are weighed by the new ones. The broker won't start if the tree lacks a group that a current opinion names.
