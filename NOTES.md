# Notes

## Open questions about the spec
None.

## Rules that must always hold
1. Nothing is freed while a complete chain from an open case still reaches it.
2. An object is freed, exactly once, as soon as the calendar passes its last day.
3. A loop never extends its own life.
4. After any change, every date equals the one calculated from scratch.
5. The chain that an object shows is real: it starts at an open case, its links join up, and its
   earliest expiry is the object's last day.
6. The id of a freed object, or of a link that's gone, never refers to anything else.
7. A call that's refused changes nothing.
8. An id from a store with another number never finds or changes anything, whichever call it's given
   to.
9. The order of expiries is the one that the collector itself goes by: an earlier date is less than a
   later one, and every date is less than indefinite.

## Other rules
- An object with no chain, because it's new or has lost its last one, stays until the calendar next
  advances. Until then its last day is today, it shows no chain, and a new link saves it.
- A link that has lapsed is gone, and can't be extended. If both objects are still there, add a new
  link.
- Opening a case that's open, closing one that isn't, extending a link to the expiry that it has, and
  advancing to today all succeed, and change nothing.
- An object may link to itself, and two objects may have any number of links between them.
- A freed object's links go with it, including those that lead to it.
- Which chain is shown when several tie, and the order of objects freed on one day, aren't promised.
