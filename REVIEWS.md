# Reviews

## 2027-01-08, at d429e91
I found no bug in the library, and one in the program that README.md gives for saving to a file.

### Bug: two starts of the README's saving program lose a case, and both report success
- **Input:** build it with `stet build demo/restart/main.stet -o tmp/restart`. In an empty folder, run `restart audit & restart appeal; wait`, and then `restart`.
- **Right answer:** the last start lists both cases, or else one of the first two fails and says so. Each of them printed its case's id and exited with 0, and the program promises "a store that lasts from one start to the next". README.md offers it as the way to keep a store in a file, and doesn't say to run only one at a time.
- **What it did:** the last start listed only one case, in 20 tries out of 20, with no warning. Of 20 starts at once, each with one case, 19 lost theirs. A start with no arguments, which only lists the cases, loses data too: `restart audit & restart; wait` lost the audit in 6 tries out of 20.

### Gaps for the owner to decide
README.md or NOTES.md names each of these. I tried them, and each could hurt a user.
1. **A withdrawal can succeed and leave the papers, with no warning.** The wrong case links to a paper, and another open case links to the wrong case for a year. `withdraw` returns an empty list, and the paper stays for that year. After the other case's link is removed, a second `withdraw` is refused with "that object isn't an open case", until the case is opened again. If the other case links only to the paper, `withdraw` returns the case alone, and nothing in its answer says that a paper stayed. `chain(paper)` doesn't warn of that beforehand if the wrong case's link lasts longer, since it then shows only that one. The ticket says that the papers "have to go at once". See the open question in NOTES.md.
2. **A repeated run number, or a copy, lets `withdraw` free the wrong case on the spot.** Load one save twice as run 1. Add a case "mistake" to the first store, and "real audit" with its "evidence" to the second. Given the id of "mistake", the second store withdraws the audit and the evidence, and hands them back for their scans to be deleted. An id from a copy does the same in the original. README.md warns that such an id may *close* the wrong case, which can be undone until tomorrow. A withdrawal can't.
3. **Withdrawing a small case isn't quick if it cites a large shared folder for longer than anyone else.** A real case keeps a folder of a million pages for 365 days. The mistaken case has one paper, and links to the folder for 366. Each withdrawal frees two objects and takes 30 ms, or 225 ms if the pages link back to their folder. If all the pages' own links lapse sooner, so that only the folder's date changes, it takes 170 ms. With a link of 365 days or less, 100 withdrawals take under 1 ms. The ticket asks for "quick, however large the store is", and its case 7 allows 0.1 ms each. README.md says that it costs what closing does.
4. **A change deep in a long chain is slow even when no date changes.** In a row of a million objects with indefinite links, put a new object between the 20th and the 21st, and remove the old link. Doing that 200 times takes 7 s, against under 1 ms at the 5th. Handing a folder of a million pages down a growing row of 200 versions takes 7 s too. README.md gives this as "20 ms from the 16th level on".

### What I tried, and found right
The library was added to a separate project with `stet add`, as a user would.
- README.md's first example, and `stet prove deps`. Ids as keys of a Map and a Set, and sorting expiries.
- Values that are optional, unique or collectors themselves. The first day of the year 0 and the last of 9999, and the highest store number.
- 500 random histories of 600 steps, with withdrawals and reloads, for what's only tested. Links were listed newest first, and objects' ids read back from their texts. In two ids of each history, every single slip read as none. A byte added at any place in a save was refused as damaged.
- Withdrawing 5,000 cases that tie on one folder of 200,000 pages, oldest first, newest first and shuffled, up to 40 levels deep, with and without links back from the pages. All 5,000 took under 0.1 s.
- A 650 MB save, with five million objects and one value of 300 MB. A withdrawal of ten million objects, which took 4 s, and a save after it, which held none of their values.
- The saving program with empty and odd names, a save that's cut off, a lost run file, and a save behind a symbolic link.
