# Reviews

## 2027-01-08, at d429e91
I found no bug in the library, and one in the program that README.md gives for saving to a file.

### Bug: two starts of the README's saving program lose a case, and both report success
- **Input:** build it with `stet build demo/restart/main.stet -o tmp/restart`. In an empty folder, run `restart audit & restart appeal; wait`, and then `restart`.
- **Right answer:** the last start lists both cases, or else one of the first two fails and says so. Each of them printed its case's id and exited with 0, and the program promises "a store that lasts from one start to the next". README.md offers it as the way to keep a store in a file, and doesn't say to run only one at a time.
- **What it did:** the last start listed only one case, in 20 tries out of 20, with no warning. Of 20 starts at once, each with one case, 19 lost theirs. A start with no arguments, which only lists the cases, loses data too: `restart audit & restart; wait` lost the audit in 6 tries out of 20.

### Gaps for the owner to decide
README.md or NOTES.md names each of these. I tried them, and each could hurt a user.
1. **A withdrawal can succeed and leave the papers, with no warning.** The wrong case links to a paper, and another open case links to the wrong case for a year. `withdraw` returns an empty list, and the paper stays for that year. After the other case's link is removed, a second `withdraw` is refused with "that object isn't an open case", until the case is opened again. If the other case links only to the paper, `withdraw` returns the case alone, and nothing in its answer says that a paper stayed. `chain(paper)` doesn't warn of that beforehand if the wrong case's link lasts longer, since it then shows only that one. The ticket says that the papers "have to go at once". See the open question in NOTES.md.
2. **A repeated run number, or a copy, lets `withdraw` free the wrong case on the spot.** Load one save twice as run 1. Add a case "mistake" to the first store, and "real audit" with its "evidence" to the second. Given the id of "mistake", the second store withdraws the audit and the evidence, and hands them back for their scans to be deleted. An id from a copy does the same in the original. README.md warns that such an id may *close* the wrong case, which can be undone until tomorrow. A withdrawal can't.
3. **Withdrawing a small case isn't quick if it cites a large shared folder for longer than anyone else.** A real case keeps a folder of a million pages for 365 days. The mistaken case has one paper, and links to the folder for 366. Each withdrawal frees two objects and takes 30 ms, or 225 ms if the pages link back to their folder. If all the pages' own links lapse sooner, so that only the folder's date changes, it takes 170 ms. With a link of 365 days or less, 100 withdrawals take under 1 ms. The ticket asks for "quick, however large the store is", and its case 7 allows 0.1 ms each. README.md says that it costs what closing does.
4. **A change deep in a long chain is slow even when no date changes.** In a row of a million objects with indefinite links, put a new object between the 20th and the 21st, and remove the old link. Doing that 200 times takes 7 s, against under 1 ms at the 5th. Handing a folder of a million pages down a growing row of 200 versions takes 7 s too. README.md gives this as "20 ms from the 16th level on".

### What I tried, and found right
The library was added to a separate project with `stet add`, as a user would.
- README.md's first example, and `stet prove deps`. Ids as keys of a Map and a Set, and sorting expiries.
- Values that are optional, unique or collectors themselves. The first day of the year 0 and the last of 9999, and the highest store number.
- 500 random histories of 600 steps, with withdrawals and reloads, for what's only tested. Links were listed newest first, and objects' ids read back from their texts. In two ids of each history, every single slip read as none. A byte added at any place in a save was refused as damaged.
- Withdrawing 5,000 cases that tie on one folder of 200,000 pages, oldest first, newest first and shuffled, up to 40 levels deep, with and without links back from the pages. All 5,000 took under 0.1 s.
- A 650 MB save, with five million objects and one value of 300 MB. A withdrawal of ten million objects, which took 4 s, and a save after it, which held none of their values.
- The saving program with empty and odd names, a save that's cut off, a lost run file, and a save behind a symbolic link.

## 2027-01-08, at 3551058
A second review of the same code, which looked where the first didn't. I found no wrong answer, and two bugs of speed. Both come with documents that link to each other, and in neither does a surviving document's date change. README.md's "A change visits the objects whose best chain it changes" allows for them. But the slow changes that it lists are those that move many dates, or move a folder past the 16th level. The saving program's bug above is still open.

### Bug 1: closing cases in the order they were opened takes two minutes, where the reverse takes 4 ms
- **Input:** a thread of letters, each with its own case. Do this 100,000 times, with every link indefinite: add a case and a letter, link the letter to the letter before it, link that one back to it, and *then* link the case to the letter. Now close every case but the last, oldest first.
- **Right answer:** a second or two at most. The store has only 200,000 objects, the last case keeps every letter indefinitely throughout, and README.md times a close at 0.8 µs. Loading this store, which works out all its dates from scratch, takes under 40 ms.
- **What it did:** it took 127 s, and withdrawing the cases instead took 113 s, though each withdrawal frees one object. The time grows with the square of the count: 1.2 s for 10,000 cases, 5 s for 20,000 and 21 s for 40,000. It's the same if all the links last through one date.
- **For comparison:** the same closes take 4 ms newest first. Oldest first, they take 3 ms if each case was linked to its letter before the letter joined the thread, or if the store was saved and loaded first.
- **Without links back,** it happens when the cases are further apart. With 20 letters to a case, each linking only to the one before and the case linking to the 20th, closing 5,000 cases takes 4 s oldest first and 2 ms newest first. That's close to gap 4 above.

### Bug 2: withdrawing a small case is slow if it cites one page of a large shared folder
- **Input:** a folder links to a million pages, and each page links back to it. A mistaken case links to one page, and then a real case links to another. Every link is indefinite. Withdraw the mistaken case.
- **Right answer:** it's quick. The ticket says "Withdrawing a small case is quick, however large the store is", and its case 7 allows 0.1 ms each. Only the case is freed. This isn't gap 3 above, the one exception that README.md gives, since the real case keeps the folder just as long.
- **What it did:** it took about 50 ms, and does so again each time. Doing this 1,000 times took 78 s: add a case that links to a random page, and withdraw the case before it. If the cases link to the folder instead of a page, all 1,000 take under 1 ms.

### What I tried, and found right
Most of this ran in a separate project that had added the library with `stet add`.
- 200 random histories of 3,000 steps, with many ties, loops and reloads, and up to 195 links to one object. After every step, each date and chain matched a trace of my own through the public lookups, and so did what each withdrawal freed.
- Thirty years of 1,000 new cases a day, with 100,000 open at a time and 100 shared forms. It took 7 s, and 46 MB against 44 MB for one year. The save hardly grew.
- Saving and loading one value of 4.3 GB, and a store with ten million vacated slots for objects and as many for links.
- 10,000 tasks that add and withdraw cases in one shared store.
- Printing ids, expiries and refusals from another package.
- The project's tests as JavaScript and as Wasm, apart from the saving program's four, which only run natively. `stet release` of the package passes too.
- The saving program when its save can't be written. It exits with 1 and keeps the old save, though it has already printed the new ids. If the save is missing and the run file is there, it starts an empty store without a word, which an owner could fairly want.
