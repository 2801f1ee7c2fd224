# Notes

## Open questions
- **What is the school's time zone?** The server doesn't know, so it refuses a date only once that's
  over everywhere. It doesn't notice that a job's hours have already gone by, so yesterday's job can
  be posted, offered and booked. A setting for the zone would let it refuse those.
- **Should the office be told when it's the date that ended the search?** Here it gets
  `UNFILLED id nobody is left`, even if someone wasn't asked. Another reason would change the
  protocol and the saved history.

## Rules that must always hold
1. Only one person holds the offer for an absence at any moment. It's never taken from them
   without a notice, and never comes back to them.
2. Only the person who holds the offer can accept it, and only before it expires. The same goes for
   declining. A late answer is told why it's refused, and takes nothing from the next holder.
3. Nobody is offered work that they aren't qualified for.
4. Nobody is booked into, or offered, two jobs that overlap.
5. A confirmed booking is never lost or given to someone else, even if the server crashes.
6. No absence is forgotten: it moves down the list until someone accepts, or the office is told that
   nobody is left. The office is told that only when it's so, or the date has passed.
7. Each offer goes to the best-ranked person who could take it.
8. An absence that's canceled or unfilled is never offered again.
9. A substitute's replies and notices say nothing about a job that wasn't offered to them.

## Other rules
- "Free" goes by hours. A substitute may work a morning and an afternoon, with no time between them,
  and may hold two offers that don't overlap.
- The office sets each substitute's subjects and rank.
- The list is ranked again for each offer, so someone who connects partway through is included.
- Nobody is offered the same absence twice, even if they lost it by disconnecting.
- When several absences need an offer, the one that was posted first chooses first.
- An offer also passes on if its holder stops being qualified, or says they're away that day.
- A booking stands if its substitute later loses the subject or is removed. Only the office can
  cancel it, and until then they can't be away that day.
- An answer is timed when its turn comes, and one at the very deadline is late. A connection's
  requests run one at a time, so on a slow disk an `ACCEPT` that was sent in time, behind another
  request, can be refused as expired.
- An offer expires if the server's clock is set back by over a minute, to before it was made. After
  a smaller step back, it lasts until the clock reaches its deadline.
- Once an absence's date has passed, it gets no more offers and ends as unfilled. An offer that was
  already made can still be accepted until its deadline.
- Someone who reconnects before the server has acted on their disconnection, as when its disk is
  slow or full, keeps their offers. A connection that ends with `ERR unconfirmed` is a disconnection.
- Repeating an `ACCEPT` or a `CANCEL` that worked gets `OK`. Repeating a `POST` gets `ERR duplicate`,
  unless the first was canceled or went unfilled.
- A shutdown doesn't count as a disconnection. If absences are open at startup, people have about 30
  seconds to reconnect. Until then no offer is made, no absence is given up on, and nobody loses an
  offer for being offline. Offers still end for the other reasons, and deadlines aren't extended.
- While the disk is full, offers still expire, but nothing can be accepted or passed on.
- Ids count up from 1, so the id in an offer shows how many absences came before it.
- Absences and their history are never deleted.
