# Notes

## Rules that must always hold
1. Only one person holds the offer for an absence at any moment. It's never taken from them
   without a notice, and never comes back to them, even if they lost it by disconnecting or
   withdrawing.
2. Only the person who holds the offer can accept it, and only before it expires. The same goes for
   declining. A late answer is told why it's refused, and takes nothing from the next holder.
3. Each offer goes to the best-ranked person who could take it at that moment. Nobody is offered
   their own absence, or work that they aren't qualified for.
4. Nobody is booked into, or offered, two jobs that overlap.
5. No offer is made for a job that's over, or with a deadline after its job's end. A deadline never
   moves.
6. Setting the clock back ends an offer only if the clock then shows more than a minute before the
   offer was made, with or without a restart. Steps back since then add up, and earlier ones don't
   count. Otherwise the offer lasts until the clock reaches its deadline. A running server's time
   stands still through a step of up to a minute, so an offer that's made just after one can last up
   to a minute longer than the offer time.
7. A booking ends only if the office cancels it, or its own substitute withdraws before the job
   starts, and the office is always told. Nothing else ends one that was confirmed: not a crash, a
   change of hours, the job's being over, or its substitute's losing the subject or being removed.
8. No absence is forgotten: it moves down the list until someone accepts, or the office is told that
   it's unfilled. The reason that the office is given is true.
9. No absence goes unfilled before its cutoff, or while people have time to reconnect after a
   restart.
10. An absence that's canceled or unfilled is never offered again.
11. Only the office can change a job, and only its hours. Whoever is booked for it, or holds its
    offer, is told the new ones.
12. A substitute's replies and notices say nothing about a job that wasn't offered to them.

## Other rules

### Offers
- A substitute may work a morning and an afternoon, with no time between them, and may hold two
  offers that don't overlap.
- When several absences need an offer, the one that was posted first chooses first.
- An offer also passes on if its holder stops being qualified, or says they're away that day.
- An answer is timed when its turn comes, and one at the very deadline is late. A connection's
  requests run one at a time, so on a slow disk an `ACCEPT` that was sent in time, behind another
  request, can be refused as expired.
- Someone who reconnects before the server has acted on their disconnection, as when its disk is
  slow or full, keeps their offers. A connection that ends with `ERR unconfirmed` is a
  disconnection.
- While the disk is full, offers still expire, but nothing can be accepted or passed on.

### Requests
- A well-written posting gets the first of these that applies: `past`, `bad_until`, `too_far`,
  `duplicate` and `too_many_open`.
- Repeating an `ACCEPT` or a `CANCEL` that worked gets `OK`.
- Someone who has lost a job's subject or been removed is still booked in every way. They can't be
  away that day, and the job's hours can be changed.
- `WITHDRAW` of a booking that the office has canceled gets `ERR not_booked`.
- A job that has begun can be given back again if its start is moved to a time that's still to come.
- An `ACCEPT` that crosses with a change of hours books the job for its new hours.

### Notices
- A notice that's slow to reach a connection gives the hours that the job had when it happened.
- An absence that has stood by still shows `STANDBY` on signing in while it waits for someone to
  answer another offer, even after its cutoff.
- Ids count up from 1, so the id in an offer shows how many absences came before it.

### Zones
- If a change of the clocks skips or repeats a job's start, its end or a cutoff, that's the later of
  the two moments that the time could mean. They're compared as moments, so where 02:00 to 03:00 is
  skipped, 02:30 comes after 03:00. But `REMOVE` lists a day's bookings by their written starts.
- If the server restarts with another zone, starts, ends and cutoffs go by the new one. An offer can
  be accepted until its deadline even if its job is now over. If a skipped time then puts a cutoff
  after its job's end, the absence gets no offer between the two, and ends at the cutoff.

### Restarts and saved data
- A shutdown doesn't count as a disconnection. During the 30 seconds that people have to reconnect,
  no absence begins to stand by, and nobody loses an offer for being offline. The wait covers
  absences that are posted or given back in that time too, and lasts even if everyone is back
  sooner. Offers still end for the other reasons.
- Absences and their history are never deleted.
- Data from an earlier version can have three things that are no longer made. An offer or a booking
  of someone's own absence stands, and the offer can be accepted. Someone with no subject stays on
  the roster. An absence that went unfilled before there were zones always says `nobody is left`.
