# Reviews

## 2027-01-06, of 8fdbe7b

**No bug found.** All of this was tried on the built server, with the real clock:

- 200 random runs of up to 300 steps, with every reply and notice compared to a model written from
  the tickets. Each ended with a kill, a restart and signing in again.
- Odd dates, times, ids and flags, the longest line, half a line before a hang-up, and repeats.
- A start, an end and a cutoff as they came, after changes of hours.
- `ACCEPT` racing its deadline and `HOURS`, a posting just after a sign-in on a busy server, kills
  during `HOURS`, and shutdowns with 250 offers held.
- A disk that refuses writes, and data that's cut short, damaged, linked, replaced while in use or
  opened by a second server.
- 8,000 connections, and 200 absences standing by with 500 people connected. A request waited up to
  0.3 s with seven bookings each that day, and 0.04 s with 200 days away each.

Changes of the clocks were only read, not tried.

### For the owner to decide

None of these breaks SPEC.md, README.md or NOTES.md, but each was seen and could hurt someone. The
worst is first.

1. **Withdrawals can use up the room for sick calls.** Ann is booked for 50 days of a long leave,
   posted with cutoffs, and 200 other absences stand by. She withdraws from all 50, which stand by
   too. A sick call for tomorrow that she could take then gets `ERR too_many_open`.
2. **A short sign-in loses someone the jobs that are standing by.** Bo signs in, is offered 50 of
   them, and hangs up. He's never asked about any of them again, even if nobody else can take them.
3. **Without `--zone`, a job can be given back after it has begun.** At 08:37 in Chicago, Ann's
   `WITHDRAW` of that day's 08:00 job got `OK`, and so did posting one that ended at 07:00. Nothing at
   startup says that the zone is missing.
4. **`HOURS` can be refused where the ticket says `OK`.** These are the open questions in NOTES.md.
   With `--offer-time 8h`, today's 08:00 to 15:00 job can't be shortened at all while it's on offer
   (`ERR offer_open`). A morning's booking can't become the whole day while its substitute merely
   holds an offer for the afternoon (`ERR clash`), and the reply doesn't say which job is in the way.
5. **Someone can be bound to hours that they never agreed to.** Ann is offered today's 13:00 to 15:00.
   At 08:37 the office makes it 08:00 to 17:00, and her `ACCEPT`, sent before she has read that, books
   the new hours. Her `WITHDRAW` then gets `ERR started`.
6. **There's no time to reconnect if nothing was open at a restart.** Ann reconnects first and
   withdraws. The absence ends with `nobody is left`, a second before Bo is back.
7. **A journal that's cut short after a crash opens without its later bookings.** With state.1 cut in
   half, 12 of 20 confirmed bookings were gone, and the log only said that 68 bytes were removed.
   After a clean shutdown, the server refuses to start on a journal that's cut short.
8. **`REMOVE` leaves someone booked,** and its `OK` doesn't say so. The class still looks covered.
9. **An office that was offline isn't told that its substitute changed.** Ann withdrew and Bo accepted.
   Signing in gave just `FILLED 1 bo`.
10. **After a restart with another zone, a job that's over can be booked.** An offer made in Chicago
    for 08:00 to 09:00 was accepted at 09:37 in the new zone, New York.
