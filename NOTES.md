# Notes

## Open questions about the spec
- **How many opinions are "enough"?** Taken as a quorum (2, unless `--quorum` says otherwise), and at least twice as many as contradict the group. So two sorters outvote one, and three don't outvote two.
- **When is a find "disputed across its edge"?** Taken as whenever one opinion is inside the branch and another contradicts the branch, whichever side is winning. A find can be in a branch and disputed at once.
- **Is the "latest" opinion the last one made, or the last to arrive?** On an island's link they can differ. A sorter may number their opinions, and then the highest number counts whenever it arrives. Without numbers, the last to arrive counts.
- **Who may speak as a sorter?** The spec has no sign-in, but each sorter has to count once. So everyone logs in with a token from the operator's file.

## Rules that must always hold
1. A find goes to the most specific group that enough opinions support.
2. Only my latest opinion of a find counts, and nobody else can change it.
3. Naming a broad group never counts against a species within it.
4. The same opinions give the same result in any order.
5. I hear whenever a find enters my branch, leaves it or is disputed across its edge.
6. My running count equals the finds that are in my branch.
7. An opinion that the broker confirmed is never lost.
