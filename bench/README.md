# Timings
Run the benchmark from the package's top folder:

```sh
stet build bench/main.stet -o tmp/bench && tmp/bench
```

These times are from it and from test/large_saves.stet, test/ties.stet and test/withdrawals.stet, which are built in the same way. The stores have a million objects unless a row says otherwise. [The tour of the engine](../engine/README.md) explains the words that the notes below use.

| Work | Time |
|-|-|
| Add an object and its link, in an office of separate cases | 0.2 µs |
| Close a case there, or free an object | 0.8 µs, or 0.1 µs |
| Add, extend or remove one of three million random links, on average | 1.2, 2 or 4 µs |
| Move a folder that holds everything a level deeper, so that no date changes | under 1 µs, or 3 µs from 16 to 30 levels down |
| Change the date of that folder, and so a million dates | 20 to 50 ms |
| Remove the best of a million links to one object, when no other is as good | 0.3 µs on average, and 6 ms the first time |
| Add a case with two documents and withdraw it, or withdraw a case that holds everything | 0.5 µs, or 0.1 to 0.5 s |
| Close or withdraw one of 100,000 cases along a thread of letters, in any order | about 1 µs at most, on average |
| Withdraw a case that cites one page of a folder, when another case cites another page | about 2 µs, and 15 to 30 ms the first time |
| Put an object into a row, at any place | a few µs at most |
| Save the store with three million random links, or load it | 0.3 s, or 1 s |

A folder that moves 16 or more levels down costs more because a climb takes at most `max_climb` steps. Past that, the move takes a detour.

## What a change visits
A change visits the objects whose last day it changes, and the links that leave them. How many links lead to them hardly matters, on average. If it takes away the chain of many objects, and a spare or a nearby detour lasts just as long, it leaves them alone. Advancing visits only what it removes, and the days that pass. Withdrawing a case costs what closing it does, and a visit to each object and link that goes. Saving and loading take time in proportion to the store, whatever its shape, apart from a heap's logarithm in loading.

A search costs a little when there's no detour. Closing a case whose own papers link both ways in a thread takes about 40 ns a paper, half of it for that.

## The slow shapes
[The package's README](../README.md#speed) lists them. Each took 15 to 300 ms for a million objects, and 2 s when their links were random. Withdrawing a small case that alone sets the last day of a shared folder of a million pages takes 30 to 230 ms.

All the searches that a repair makes for one day share one budget. That's why a search for one paper's distant detour can leave none for a large folder of the same case.

## Memory
An object takes about 44 bytes apart from its value, and a link 48. A link to an object that has more than 30 or so can take 20 to 80 more, for its place on a shortlist.

A save has about 20 bytes for each object, apart from its value, and under 30 for each link. A slot that has been vacated stays for reuse, so it still takes a byte in a save, its memory after a load, and a step in listing the objects.
