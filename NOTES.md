# Notes

## Open questions
None.

## Rules that must always hold
1. Only one person holds the offer for an absence at any moment. It's never taken from them
   without a notice, and never comes back to them.
2. Only the person who holds the offer can accept it, and only before it expires. The same goes for
   declining. A late answer is told why it's refused, and takes nothing from the next holder.
3. Nobody is offered work that they aren't qualified for.
4. Nobody is booked into, or offered, two jobs that overlap.
5. A booking ends only if the office cancels it, or its own substitute withdraws before the job
   starts, and the office is always told. A crash never loses one that was confirmed.
6. No absence is forgotten: it moves down the list until someone accepts, or the office is told that
   it's unfilled. The reason that the office is given is true.
7. Each offer goes to the best-ranked person who could take it.
8. An absence that's canceled or unfilled is never offered again.
9. A substitute's replies and notices say nothing about a job that wasn't offered to them.
10. No offer is made for a job that's over, or with a deadline after its job's end. A deadline never
    moves.
11. No absence goes unfilled before its cutoff.
12. A change of hours never ends a booking.
13. Whoever is booked for a job, or holds its offer, is told its new hours.
14. Only the office can change a job, and only its hours.
15. Nobody is offered their own absence.
16. No absence goes unfilled while people have time to reconnect after a restart.
17. Setting the clock back by a minute or less never ends an offer.

## Other rules
- "Free" goes by hours. A substitute may work a morning and an afternoon, with no time between them,
  and may hold two offers that don't overlap.
- An offer or a booking of someone's own absence that an earlier version saved stands, and the offer
  can still be accepted.
- The office sets each substitute's subjects and rank. Someone whom an earlier version saved with no
  subject stays on the roster.
- The list is ranked again for each offer, so someone who connects partway through is included.
- Nobody is offered the same absence twice, even if they lost it by disconnecting or withdrawing.
- When several absences need an offer, the one that was posted first chooses first.
- An offer also passes on if its holder stops being qualified, or says they're away that day.
- A booking stands if its substitute later loses the subject or is removed. Until it's canceled or
  they withdraw, they can't be away that day.
- `REMOVE` lists a day's bookings by their written starts, even where the clocks skip.
- `WITHDRAW` of a booking that the office has canceled gets `ERR not_booked`.
- An answer is timed when its turn comes, and one at the very deadline is late. A connection's
  requests run one at a time, so on a slow disk an `ACCEPT` that was sent in time, behind another
  request, can be refused as expired.
- A clock that's set back expires an offer only if it shows more than a minute before the offer was
  made, with or without a restart. Otherwise the offer lasts until the clock reaches its deadline.
  Steps back since the offer was made add up, and earlier ones don't count.
- While the server runs, its time stands still through a step back of up to a minute. So an offer
  that's made just after one can last up to a minute longer than the offer time.
- If a change of the clocks skips or repeats a job's start, its end or a cutoff, that's the later of
  the two moments that the time could mean. They're compared as moments, so where 02:00 to 03:00 is
  skipped, 02:30 comes after 03:00.
- A deadline stays as it is if the server restarts with another zone, so that offer can be accepted
  until then even if its job is now over. Starts, ends and cutoffs go by the new zone. If a skipped
  time then puts a cutoff after its job's end, the absence gets no offer between the two, and ends
  at the cutoff.
- The 366 days ahead count from the school's date, for both `POST` and `AWAY`.
- A well-written posting gets the first of these that applies: `past`, `bad_until`, `too_far`,
  `duplicate` and `too_many_open`.
- Signing in tells the office how each absence stands, with no `WITHDRAWN`. So one that was offline
  sees that a booking has ended, but not who gave it back.
- A job's hours can be changed even if its substitute has since lost the subject or been removed.
- A job that has begun can be given back again if its start is moved to a time that's still to come.
- An `ACCEPT` that crosses with a change of hours books the job for its new hours.
- A notice that's slow to reach a connection gives the hours that the job had when it happened.
- An absence that has stood by still shows `STANDBY` on signing in while it waits for someone to
  answer another offer, even after its cutoff.
- A booking doesn't change when its job is over.
- An absence that went unfilled under a version that had no zone always says `nobody is left`.
- Someone who reconnects before the server has acted on their disconnection, as when its disk is
  slow or full, keeps their offers. A connection that ends with `ERR unconfirmed` is a disconnection.
- Repeating an `ACCEPT` or a `CANCEL` that worked gets `OK`. Repeating a `POST` gets `ERR duplicate`,
  unless the first was canceled or went unfilled.
- A shutdown doesn't count as a disconnection. If anyone is on the roster or any absence is open at
  startup, people have about 30 seconds to reconnect. Until then no offer is made, no absence is given
  up on or begins to stand by, and nobody loses an offer for being offline. That goes for absences
  that are posted or given back in that time too, and even if everyone is back sooner. Offers still
  end for the other reasons, and deadlines aren't extended.
- While the disk is full, offers still expire, but nothing can be accepted or passed on.
- Ids count up from 1, so the id in an offer shows how many absences came before it.
- Absences and their history are never deleted.
