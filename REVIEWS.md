# Reviews

## 2027-01-06, of 8fdbe7b

**No bug found.** All of this was tried on the built server, with the real clock:

- 200 random runs of up to 300 steps, with every reply and notice compared to a model written from
  the tickets. Each ended with a kill, a restart and signing in again.
- Odd dates, times, ids and flags, the longest line, half a line before a hang-up, and repeats.
- A start, an end and a cutoff as they came, after changes of hours.
- `ACCEPT` racing its deadline and `HOURS`, a posting just after a sign-in on a busy server, kills
  during `HOURS`, and shutdowns with 250 offers held.
- A disk that refuses writes, and data that's cut short, damaged, linked, replaced while in use or
  opened by a second server.
- 8,000 connections, and 200 absences standing by with 500 people connected. A request waited up to
  0.3 s with seven bookings each that day, and 0.04 s with 200 days away each.

Changes of the clocks were only read, not tried.

### For the owner to decide

None of these breaks SPEC.md, README.md or NOTES.md, but each was seen and could hurt someone. The
worst is first.

1. **Withdrawals can use up the room for sick calls.** Ann is booked for 50 days of a long leave,
   posted with cutoffs, and 200 other absences stand by. She withdraws from all 50, which stand by
   too. A sick call for tomorrow that she could take then gets `ERR too_many_open`.
2. **A short sign-in loses someone the jobs that are standing by.** Bo signs in, is offered 50 of
   them, and hangs up. He's never asked about any of them again, even if nobody else can take them.
3. **Without `--zone`, a job can be given back after it has begun.** At 08:37 in Chicago, Ann's
   `WITHDRAW` of that day's 08:00 job got `OK`, and so did posting one that ended at 07:00. Nothing at
   startup says that the zone is missing.
4. **`HOURS` can be refused where the ticket says `OK`.** These are the open questions in NOTES.md.
   With `--offer-time 8h`, today's 08:00 to 15:00 job can't be shortened at all while it's on offer
   (`ERR offer_open`). A morning's booking can't become the whole day while its substitute merely
   holds an offer for the afternoon (`ERR clash`), and the reply doesn't say which job is in the way.
5. **Someone can be bound to hours that they never agreed to.** Ann is offered today's 13:00 to 15:00.
   At 08:37 the office makes it 08:00 to 17:00, and her `ACCEPT`, sent before she has read that, books
   the new hours. Her `WITHDRAW` then gets `ERR started`.
6. **There's no time to reconnect if nothing was open at a restart.** Ann reconnects first and
   withdraws. The absence ends with `nobody is left`, a second before Bo is back.
7. **A journal that's cut short after a crash opens without its later bookings.** With state.1 cut in
   half, 12 of 20 confirmed bookings were gone, and the log only said that 68 bytes were removed.
   After a clean shutdown, the server refuses to start on a journal that's cut short.
8. **`REMOVE` leaves someone booked,** and its `OK` doesn't say so. The class still looks covered.
9. **An office that was offline isn't told that its substitute changed.** Ann withdrew and Bo accepted.
   Signing in gave just `FILLED 1 bo`.
10. **After a restart with another zone, a job that's over can be booked.** An offer made in Chicago
    for 08:00 to 09:00 was accepted at 09:37 in the new zone, New York.

## 2027-01-06, second review, of c783734

**One small bug found.** This looked where the review above didn't. All of it was tried on the built
server, with its clock moved from outside where that was needed:

- Starts, ends and cutoffs around both of a year's changes of the clocks, in 11 zones, compared with
  Python's. Midnight, dates from the year 0 to 9999, and the clock set back or forward.
- 634 days and 38,040 absences on the same 101 connections, and then a kill and a restart.
- 500 people reconnecting at once to 10,800 bookings, which took 6 s of their 30. Then 25 kills with
  that data, which lost no confirmed cancellation.
- A disk that takes 2 s for each sync, with answers, hang-ups, reconnections and a shutdown.
- Clients that stay idle, stop reading, flood the server or close their sending side.
- SIGINT, SIGHUP and SIGQUIT, and badly written lists of tokens.

A twelfth zone, America/Havana, was an hour off from Python's in the winter of 2026 to 2027, and not in
the winters before and after. That's probably newer rules (2026f against 2025b), but wasn't confirmed.

### Bugs

1. **A small step back of the clock ends an offer early, if the server restarts.** It's rare, since
   the restarted server's clock has to show a time from before the offer was made.
   - **Input:** with `--zone America/Chicago` and `--offer-time 2m`, Ann (rank 1) and Bo (2) are
     enrolled for math and connected. At 07:00:00 on 2027-03-02 the office posts
     `smith math 2027-03-02 08:00 15:00`, and Ann is offered it until 07:02:00. Five seconds later the
     server is stopped, by SIGTERM or a kill. Its clock is set back by 10 seconds, and it's started at
     once. All three sign in, and Ann sends `ACCEPT 1`.
   - **Right answer:** `OK` and `BOOKED`. NOTES.md says that after a step back of a minute or less, an
     offer "lasts until the clock reaches its deadline". She does get `OK` after the same step with
     no restart, and after the same restart with no step.
   - **What it did:** with her two minutes barely begun, she got `ENDED 1 expired` and
     `ERR expired your time to answer ran out`. The office got `PASSED 1 ann expired`, and the job was
     offered to Bo. Steps of 20 and 59 seconds also ended her offer.

### For the owner to decide

These are in addition to the ten above, and the worst is first.

1. **`ENROLL` with only a rank takes away every subject.** `ENROLL ann 3`, meant to change her rank,
   gets `OK`. She loses the offer that she holds as `unqualified`, and is left with no subjects.
2. **A mistyped name or subject gets no warning.** `ENROLL annn 1 math` gets `OK`, though no token has
   that name. A posting for `maths` with a cutoff just stands by, though nobody is enrolled for it.
3. **A booking that's over still keeps someone from a job.** Ann worked 08:00 to 12:00. At 12:30 the
   office posts a job for 11:45 to 15:00, and is told `nobody is left`, though she's connected and free.
4. **On a slow disk, signing in can show an offer that's already lost.** Ann hangs up, and is back
   0.4 s later. She's shown `OFFER 1`, and the office has heard nothing, but her `ACCEPT` gets
   `ERR disconnected`. The server had acted, and was still saving that. NOTES.md can be read as saying
   that a slow disk keeps her offer, but that happened in only 12 of 24 runs.
5. **A clock that's briefly far ahead ends open absences for good.** After 1.5 s in the wrong year,
   next week's absence stayed unfilled with `the job is over`, and had to be posted again.
6. **A token with a space in it is taken at startup, but can never sign in.** Nothing warns of it.
7. **Overlaps go by the written hours, even where the clocks skip.** In Chicago on 2027-03-14, Ann was
   booked for both 01:00 to 02:30 and 03:00 to 04:00, though by NOTES.md the first ends after the
   second starts.
