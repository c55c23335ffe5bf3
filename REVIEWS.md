# Reviews

## 2027-01-09, of 7669d65

One bug, about speed. I saw no wrong answer, and no confirmed opinion that the broker itself lost.

### Bug: second looks late in a large dig hold up everyone for minutes

**Input.** Use the example tree and the default options. Two sorters identify each of `f000000` to `f198999` as `mussel`, and one identifies each of `f199000` to `f199999`. So only the newest 1,000 finds are waiting. Twenty other sorters each send `NEXT`, identify what they're given as `mussel`, and repeat until `OK -`. This is case 8 of the ticket on second looks, in a fuller dig. One second in, specialists send `WAITING` and `SUBSCRIBE fish`.

**Right answer.** All of it within seconds, as the dig is within the limit of 200,000. The same 1,000 second looks take 0.15 s without the agreed finds. With nobody else at work, either listing of the full dig takes 0.2 s.

**What it did.** The answers were right, but the second looks took 141 s, and one `NEXT` took 2.3 s. `WAITING` took 140 s, and ended only as the sorters did. `SUBSCRIBE fish` took 46 s to say `OK 0`.

It happens at a person's pace too. With 200 sorters who each took 10 to 30 s over a bag, a typical `NEXT` took 4 s and the slowest 14 s. A `PING` took 9 s, and `WAITING` and `SUBSCRIBE fish` each took 167 s.

Two stated times are missed as well:
- NOTES.md says that with 200,000 waiting finds, `NEXT` answers within a second. With each of them identified once as `mussel` and once as `limpet`, twenty sorters sent `NEXT shellfish` at once, and the last reply took 2.8 s. One alone takes 0.14 s.
- README.md gives about half a second at most, for finds of up to ten opinions. With the tree from test/full_size.py, and ten sorters agreed on the species of each of 200,000 finds, a lone `NEXT` took 0.85 s.

### For the owner to decide

Each of these follows from a stated rule or gap, and could hurt a user. I tried each one.

1. **A late opinion can undo a `RELABEL`.** ana numbers her opinions by the time. `IDENTIFY w mussel 200` and `RELABEL w r` leave mussel under `r` at revision 1. Her older `IDENTIFY r limpet 100` then arrives on another connection and replaces it, so mussel counts under neither label. Numbering is no protection here, and README.md doesn't warn of it. Should the moved opinion keep at least its old revision?
2. **Swapping two labels loses an opinion.** With fish under `d1` and bird under `d2`, `RELABEL d1 d2` and `RELABEL d2 d1` both get `OK`, and bird is gone. Sending a `RELABEL` again can do the same: after `RELABEL c2 c3` and `RELABEL c1 c2`, a repeat of the first overwrites `c3` with what was under `c1`. Should the reply say when it replaced an opinion?
3. **A corrected typo hides a real bag.** After ana's `RELABEL w r`, ben identifies the real `w`. `NEXT` never gives it to ana, though she hasn't seen it.
4. **An old dig whose tree has a now-refused character can't be opened.** With the build of 7170ec6, ana named a group that has U+E000 in it. Today's broker exits with 2 if the tree has that name, and also if it doesn't. README.md gives this limit only for labels. Its way round for those works, but doesn't say that the label's sorter can never be renamed or removed.
5. **A small backlog cuts off a specialist who reads promptly.** While twenty sorters uploaded, `--backlog 1` and `--backlog 5` gave `BYE behind`, and 20 didn't. README.md suggests lowering it, and gives no floor. At the default, with `STET_MEMORY=200M` and 200 sorters on each of 500 finds, 29% of the opinions got `ERR try_later`.
6. **A wrong clock blocks later opinions.** After revision 4000000000, one with the true time gets `ERR superseded`, as NOTES.md says.
7. **Replacing the data folder under a running broker goes unnoticed.** I moved it aside and put a copy in its place. The next opinion got `OK`, nothing was logged, and it was missing after a restart. Should README.md say to stop the broker before a restore?

### What else I tried, on the built broker

- 45,000 random commands against a model that I wrote separately, on 60 trees, with kills, restarts and changes of quorum. Every reply and notice matched.
- Twenty sorters relabeling while specialists joined, cut short by a kill or a shutdown. Each opinion ended under one label, and every count was right.
- 30,000 labels with odd case and accents, the limits on names, lines and revisions, odd trees and members files, strangers, half-closed connections and each timeout but the one for a client that doesn't read.
- Saved files cut short, damaged or missing, a second broker through a link, and writes that failed and then recovered. Damage that lost opinions was refused or logged.
- 200,000 finds with ten opinions each, which took about 370 MB and restarted in 1.5 s.

I didn't try a link that dies silently while it holds a find.

## 2027-01-09, of 304b8e6

A second review of the same code, looking where the one above didn't. Two bugs, about memory and speed, both in a large dig. I saw no wrong answer, and no confirmed opinion that was lost.

### Bug 1: a few slow specialists get everyone else disconnected

**Input.** Use the example tree and the default options, with `STET_MEMORY=200M`. Two sorters have identified each of `f000000` to `f198999` as `mussel`. A specialist sends `SUBSCRIBE fish`, and reads promptly. Then do this four times:
1. Another connection sends `SUBSCRIBE mussel`, and goes on reading it at 10 KB a second, as on a poor link.
2. A hundred sorters upload `IDENTIFY find mussel` for 99,500 finds in all. Each repeats an opinion that they already have, so the dig doesn't grow.

**Right answer.** Every opinion gets `OK`, as it does when the four read promptly, and the broker then stays at 91 MB. If anyone has to go, it's the slow reader, with `BYE behind`. NOTES.md says that short memory gives `ERR try_later`.

**What it did.** It grew by about 45 MB a round, and reached the limit in the third. In five runs, 37 to 100 of the sorters were disconnected in that round, and 79 to 100 in the fourth, with no `ERR` or `BYE`. The log said `task stopped: Memory`. The prompt specialist's connection was reset too, and in one run so was a new one at `LOGIN`. The slow readers stayed connected. With no limit nobody was dropped, but ten rounds took the broker to 534 MB.

### Bug 2: following many species takes minutes

**Input.** Use the tree from test/full_size.py, with two sorters agreed on the species of each of 200,000 finds, 20 finds to a species. With nobody else at work, a specialist sends `SUBSCRIBE` for each of `p0_species0` to `p0_species999`. That's the only way to keep a count for each species, and it has to be done again after each reconnection.

**Right answer.** The 20,000 notices within seconds. `SUBSCRIBE p0_level0` lists those finds and 30,000 more in 0.3 s.

**What it did.** It sent the 20,000, but took 212 s. Five hundred species took 91 s.

### For the owner to decide

I tried each of these.

1. **One sorter can fill the broker for good.** `WITHDRAW` of 200,000 unused labels took 14 s. Every new find then gets `ERR full`, even after a restart without that sorter, though no find has an opinion. Should withdrawing an unknown label use up a place?
2. **A slip in the tree regroups species without warning.** Where `limpet` follows `mussel` at the same level, commenting it out puts its species under `mussel`. One extra space before `limpet` does the same to the group itself. `morph#1` becomes `morph`. The broker starts each time.
3. **Labels that look alike split a find.** `tp2-14` and `tp2–14`, with the en dash that a word processor puts in, are two finds. And `WITHDRAW tp2 14`, with a space for the hyphen, withdraws the opinion of `tp2` and says `OK 14`.
4. **A specialist isn't told when a find changes inside their branch,** as NOTES.md says. After `ENTER bivalve x mussel 1`, both sorters changed to `paphies`, and the last that she'd heard was still `mussel`.
5. **A steady but slow reader is dropped.** NOTES.md drops only one that reads nothing for 60 s. One that took 2 KB of a long listing every second was reset after about a minute, since TCP hid its progress. At 10 KB a second, or with a small receive buffer, it was kept.
6. **Guessing tokens isn't slowed behind a tunnel or a proxy,** which README.md recommends. Over the loopback address I made 22,000 guesses a second, and none was logged. A token of one letter is accepted. Should short ones be refused?
7. **Two members may have names that look the same,** such as `René` with its accent typed in two ways, and together they make a quorum. A member may also be named `-`, which in `WAITING` means no holder.

### What else I tried, on the built broker

- Links that die silently during a hold, played by a client that drops its own packets. The hold ended after about 200 s, or 300 s with a notice on its way. A client that read nothing lost its hold after about 60 s.
- Every code point of planes 0 to 3 and 14 as a label, alone and among accents. Each label that the broker listed named the same find when it was sent back.
- Kills during uploads to a dig of 199,000 finds, over several rewrites of the log. No confirmed opinion that I sampled was missing, and each copy of the live folder opened.
- Commands and listings during uploads by up to 200 sorters, 200 subscriptions on one connection, and 100 specialists at once. No prompt reader fell behind.
- Filling the memory and restarting under the same limit, a shutdown during a listing, a last line with no ending, and odd members files and `--data` paths.
- `WAITING` where finds have been seen by 200 different numbers of sorters. It took 2.6 s, against 0.15 s.
