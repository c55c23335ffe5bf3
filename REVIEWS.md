# Reviews

## 2027-01-09, of 7669d65

One bug, about speed. I saw no wrong answer, and no confirmed opinion that the broker itself lost.

### Bug: second looks late in a large dig hold up everyone for minutes

**Input.** Use the example tree and the default options. Two sorters identify each of `f000000` to `f198999` as `mussel`, and one identifies each of `f199000` to `f199999`. So only the newest 1,000 finds are waiting. Twenty other sorters each send `NEXT`, identify what they're given as `mussel`, and repeat until `OK -`. This is case 8 of the ticket on second looks, in a fuller dig. One second in, specialists send `WAITING` and `SUBSCRIBE fish`.

**Right answer.** All of it within seconds, as the dig is within the limit of 200,000. The same 1,000 second looks take 0.15 s without the agreed finds. With nobody else at work, either listing of the full dig takes 0.2 s.

**What it did.** The answers were right, but the second looks took 141 s, and one `NEXT` took 2.3 s. `WAITING` took 140 s, and ended only as the sorters did. `SUBSCRIBE fish` took 46 s to say `OK 0`.

It happens at a person's pace too. With 200 sorters who each took 10 to 30 s over a bag, a typical `NEXT` took 4 s and the slowest 14 s. A `PING` took 9 s, and `WAITING` and `SUBSCRIBE fish` each took 167 s.

Two stated times are missed as well:
- NOTES.md says that with 200,000 waiting finds, `NEXT` answers within a second. With each of them identified once as `mussel` and once as `limpet`, twenty sorters sent `NEXT shellfish` at once, and the last reply took 2.8 s. One alone takes 0.14 s.
- README.md gives about half a second at most, for finds of up to ten opinions. With the tree from test/full_size.py, and ten sorters agreed on the species of each of 200,000 finds, a lone `NEXT` took 0.85 s.

### For the owner to decide

Each of these follows from a stated rule or gap, and could hurt a user. I tried each one.

1. **A late opinion can undo a `RELABEL`.** ana numbers her opinions by the time. `IDENTIFY w mussel 200` and `RELABEL w r` leave mussel under `r` at revision 1. Her older `IDENTIFY r limpet 100` then arrives on another connection and replaces it, so mussel counts under neither label. Numbering is no protection here, and README.md doesn't warn of it. Should the moved opinion keep at least its old revision?
2. **Swapping two labels loses an opinion.** With fish under `d1` and bird under `d2`, `RELABEL d1 d2` and `RELABEL d2 d1` both get `OK`, and bird is gone. Sending a `RELABEL` again can do the same: after `RELABEL c2 c3` and `RELABEL c1 c2`, a repeat of the first overwrites `c3` with what was under `c1`. Should the reply say when it replaced an opinion?
3. **A corrected typo hides a real bag.** After ana's `RELABEL w r`, ben identifies the real `w`. `NEXT` never gives it to ana, though she hasn't seen it.
4. **An old dig whose tree has a now-refused character can't be opened.** With the build of 7170ec6, ana named a group that has U+E000 in it. Today's broker exits with 2 if the tree has that name, and also if it doesn't. README.md gives this limit only for labels. Its way round for those works, but doesn't say that the label's sorter can never be renamed or removed.
5. **A small backlog cuts off a specialist who reads promptly.** While twenty sorters uploaded, `--backlog 1` and `--backlog 5` gave `BYE behind`, and 20 didn't. README.md suggests lowering it, and gives no floor. At the default, with `STET_MEMORY=200M` and 200 sorters on each of 500 finds, 29% of the opinions got `ERR try_later`.
6. **A wrong clock blocks later opinions.** After revision 4000000000, one with the true time gets `ERR superseded`, as NOTES.md says.
7. **Replacing the data folder under a running broker goes unnoticed.** I moved it aside and put a copy in its place. The next opinion got `OK`, nothing was logged, and it was missing after a restart. Should README.md say to stop the broker before a restore?

### What else I tried, on the built broker

- 45,000 random commands against a model that I wrote separately, on 60 trees, with kills, restarts and changes of quorum. Every reply and notice matched.
- Twenty sorters relabeling while specialists joined, cut short by a kill or a shutdown. Each opinion ended under one label, and every count was right.
- 30,000 labels with odd case and accents, the limits on names, lines and revisions, odd trees and members files, strangers, half-closed connections and each timeout but the one for a client that doesn't read.
- Saved files cut short, damaged or missing, a second broker through a link, and writes that failed and then recovered. Damage that lost opinions was refused or logged.
- 200,000 finds with ten opinions each, which took about 370 MB and restarted in 1.5 s.

I didn't try a link that dies silently while it holds a find.
