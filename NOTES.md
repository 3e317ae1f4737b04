# Notes

## Rules that must always hold
1. Nothing is freed while a complete chain from an open case still reaches it.
2. An object is freed, exactly once, as soon as the calendar passes its last day, unless a withdrawal
   has freed it already. Only loading a save from before then brings it back.
3. A withdrawal frees just what its case leads to and no other open case does, counting the case
   itself. It hands each of those back exactly once, and doesn't move the calendar.
4. After any change, every date equals the one calculated from scratch, so a loop never extends its
   own life.
5. The chain that an object shows is real: it starts at an open case, its links join up, and its
   earliest expiry is the object's last day.
6. The order of expiries is the one that the collector itself goes by: an earlier date is less than a
   later one, and every date is less than indefinite.
7. A call that's refused changes nothing.
8. An id finds what it was given out for or nothing, even after that has gone. So long as no run
   number is used twice, this holds whichever save is loaded. In a store with another number, no
   call finds or changes anything by it.
9. Each id has exactly one text. With one character changed, added or dropped, or two different
   neighbors swapped, it reads as none, and so does an object's read as a link's, or the reverse.
10. A loaded store answers as the saved one did, and goes on as it would have. All these rules hold
    for it too, whatever bytes it was loaded from, and no bytes can crash or hang loading.
11. A save that's cut off, or has a byte changed or added, is refused, and never partly loaded.
12. Later versions load the saves that this one writes, and read the texts of its ids.
13. A case whose id the saving program has printed is there, under that id, at every later start,
    however starts overlap or fail.

## Other rules
- An object may link to itself, and two objects may have any number of links between them.
- A link is gone once it has lapsed or either of its ends has been freed, and can't be extended. If
  both objects are still there, add a new link.
- Opening a case that's open, closing one that isn't, extending a link to the expiry that it has, and
  advancing to today all succeed, and change nothing.
- A document that its case still leads to in any way is withdrawn with it, even if it was detached
  from the case, or an object with no chain links to it.
- Which chain is shown when several tie, and the order of objects freed on one day, aren't promised,
  and may differ between a store and one loaded from its save.
- Bytes with a right checksum count as damaged too if they describe no possible store, such as one
  with a lapsed link or a link to nothing.
- The caller's reader isn't called for a save that's damaged, or whose run number is refused.
- A store that's at run 4,294,967,295 can be saved, but no run number is left to load that save with.
- An id's text is in lower case. A capital letter is a changed character, so it reads as none.
- A start of the saving program waits for its turn as long as it takes. One that crashes or fails
  just as it saves may have opened its cases without printing them, and the next start lists them.
