# Notes

## Open questions
- **Does "free that day" mean the whole day?** The spec also speaks of "overlapping jobs", so an
  absence has hours. A substitute may work a morning and an afternoon, with no time between them.
- **Who says what a substitute is qualified for?** Here the office does, and it also sets the order
  in which they're asked.
- **May a substitute hold two offers at once?** Here only if the jobs don't overlap. If everyone
  who's left for an absence holds an offer for the same hours, it waits for their answers, and the
  office isn't yet told that nobody is left.

## Rules that must always hold
1. Only one person holds the offer for an absence at any moment.
2. Only the person who holds the offer can accept it, and only before it expires. A late acceptance
   is told why it's refused, and takes nothing from whoever holds the offer next.
3. Nobody is offered work that they aren't qualified for.
4. Nobody is booked into, or offered, two jobs that overlap.
5. A confirmed booking is never lost or given to someone else, even if the server crashes.
6. No absence is forgotten: it moves down the list until someone accepts, or the office is told that
   nobody is left.
