# A tour of the engine
The engine keeps every last day right as the links change. It knows nothing of values or store numbers, which lapse.stet adds, and it calls an object a *node*. The layouts of a save and of an id's text are in formats/.

Start with dates.stet. Each file's opening comment says more than this page does.

## How dates are kept
A link *offers* its target the earlier of its own expiry and its source's last day. A node's last day is its best offer, and the link that made that offer is its *keeper*. The keeper's source is the node's *parent*, and following parents always ends at an open case. A node's *rank* shows in constant time that some other node isn't behind it on a chain.

| File | What it does |
|-|-|
| dates.stet | Holds the state, and raises dates when a link is added or extended or a case is opened. |
| repair.stet | Lowers dates when a node loses its keeper, which is a *repair*. |
| advancing.stet | Moves the calendar, and picks out what has come due. |
| withdrawing.stet | Closes a case, and *sweeps* up what only it led to. |
| removing.stet | Removes a node and its links, for both of those. |

## The shortcuts
A repair visits all that had its day from the *lost* node, which is the one that has lost its keeper. So it first looks for another way to give that node the same day.

| File | What it does |
|-|-|
| spares.stet | Finds a *spare*, which is one other link that's just as good. It may *climb* a few parents to see that the link doesn't close a loop. |
| detours.stet | Failing that, *searches* for a *detour*, which is a path of several links. |
| leads.stet | Tells a search which links are worth following. |
| budget.stet | Limits the climbs and searches of one repair, so that they don't cost more than they save. |
| measuring.stet | Works out how large the repair would be, for that limit. |
| shortlists.stet | Finds the best link to a much shared node without walking all its links. |

## What they're built on
| File | What it does |
|-|-|
| graph.stet | Stores the nodes and links. |
| ages.stet | Puts the links in order for a save. |
| slots.stet | Reuses storage, while making sure that an old handle finds nothing. |
| calendar.stet | Files nodes and links under the days on which they're due. |
| offers.stet | Queues offers, with the latest day first. |
| days.stet | Converts between expiries and the day numbers that the engine stores. |

## Where the claims are
rules.stet has the invariant that holds between changes. proofs/ has what holds partway through each kind of change, and lists.stet has what the proofs know about linked lists. None of those is compiled.

The claims that callers rely on are in the folder above. They're on the collector's methods in lapse.stet, saving.stet and ids.stet, and in laws.stet and proved.stet. That folder's rules.stet defines their words. The claims on expiries are here, in days.stet.
