// The lines that a client is sent without asking. They're read from the saved history, so everyone
// hears of events in the same order, and only once they're on disk. A slow client delays nobody.
import time
import ./absences { Absence, AbsenceId, Event, Job }
import ./names { Name }
import ./sign_in { Client }
import ./state { Entry, EntryId, State }

const max_batch_size = 500

// One connection's place in the history.
pub type Feed { client: Client, last_sent: EntryId }

pub fn Feed.new(state: State, client: Client) -> Feed {
  Feed { client, last_sent: state.history.size() }
}

// Whether a substitute may be sent this notice: it's in the history, it's about them, it's for a
// job that was offered to them, and it has no hours that were set after the job passed on from
// them.
spec fn may_hear(state: State, name: Name, id: AbsenceId, job: Job, event: Event) -> Bool {
  event.is_about(name)
    and (is_told_as_it_stands(state, name, id, job, event)
      or is_told_as_it_was(state, name, id, job, event))
    and (not state.agrees_with_history()
      or (state.has_entry(id, event) and state.was_offered(id, name)))
}

// A job's present hours are only for someone who hasn't lost it. The notice of a pass shows none.
spec fn is_told_as_it_stands(
  state: State,
  name: Name,
  id: AbsenceId,
  job: Job,
  event: Event,
) -> Bool {
  state.absences.row(id)?.job == job
    and (not state.agrees_with_history() or event is :passed(_, _) or not state.has_lost(id, name))
}

// The job is as it was at the event, and it hadn't passed on from them before then.
spec fn is_told_as_it_was(state: State, name: Name, id: AbsenceId, job: Job, event: Event) -> Bool {
  any key: EntryId {
    state.history.row(key) == Entry { absence: id, event }
      and state.had_job_at(id, key, job)
      and (not state.agrees_with_history() or not state.had_lost_before(id, name, key))
  }
}

fn Feed.unsent(self, state: State, limit: Int) -> List<(EntryId, Entry)> {
  claim every (key, entry) in result { state.history.row(key) == entry }
  claim if @client is :substitute(name) {
    every (_, entry) in result { entry.event.is_about(name) }
  }

  match @client {
    :office => state.history.all().after(@last_sent).limit(limit).to_list()
    :substitute(name) =>
      state.history.all_with_key(it => it.substitute, name).after(@last_sent).limit(limit).to_list()
  }
}

pub fn Feed.has_news(self, state: State) -> Bool { not @unsent(state, 1).is_empty() }

// Returns the next batch of lines, and moves past them.
pub fn Feed.take_news(edit self, state: State) -> Text {
  spec client = old @client
  claim before substitute_line(id, job, event) {
    client is :substitute(name) and may_hear(state, name, id, job, event)
  }

  claim if client is :substitute(_) { office_line never called }

  var lines = ""
  for (entry_id, entry) in @unsent(state, max_batch_size) {
    // The hours may have changed since, even after the job passed on from this client.
    absence = state.absence_as_of(entry.absence, entry_id)
    lines.add(line_for(@client, entry.absence, absence, entry.event))
    @last_sent = entry_id
  }

  lines
}

// Tells a client who has just signed in how things stand, for the absences from `first_date` on.
// They come by date, and then by teacher.
pub fn catch_up<E>(state: State, client: Client, first_date: time.Date, send: fn(Str) fails E)
    fails E {
  claim before substitute_line(id, job, event) {
    client is :substitute(name) and may_hear(state, name, id, job, event)
  }

  claim if client is :substitute(_) { office_line never called }

  for id in state.absences.all_by(it => it.date_and_teacher).from(first_date).keys() {
    absence = state.absence(id)
    match client {
      :office => {
        send(office_line(id, absence, :posted))
        if absence.status.cause() is some(event) { send(office_line(id, absence, event)) }
      }
      :substitute(name) => if last_word(state, id, name) is some(event) {
        send(substitute_line(id, absence.job, event))
      }
    }
  }
}

// Returns an absence's latest event about this person. Once its offer has passed on from them, they
// mustn't learn what became of it.
fn last_word(state: State, id: AbsenceId, name: Name) -> Event? {
  // Whoever has the job, or has lost its offer, is told so, and nobody else is told anything.
  spec status = state.absences.row(id)?.status
  claim if status?.is_about(name) == true {
    result?.status_after() == status
  } else if state.has_lost(id, name) {
    result is some(:passed(_, _))
  } else {
    result is none
  }

  claim if result is some(event) {
    state.absences.row(id) is some(absence) and may_hear(state, name, id, absence.job, event)
  }

  cause = state.absence(id).status.cause()
  if cause?.substitute() == name { return cause }
  :passed(name, try state.pass_reason(id, name))
}

fn line_for(client: Client, id: AbsenceId, absence: Absence, event: Event) -> Text {
  match client {
    :office => office_line(id, absence, event)
    :substitute(_) => substitute_line(id, absence.job, event)
  }
}

fn office_line(id: AbsenceId, absence: Absence, event: Event) -> Text {
  match event {
    :posted => "POSTED {id} {absence.posting()}\n"
    :standing_by => "STANDBY {id}\n"
    :offered(offer) => "OFFERED {id} {offer.holder}\n"
    :passed(name, :withdrawn) => "WITHDRAWN {id} {name}\n"
    :passed(name, reason) => "PASSED {id} {name} {reason.name}\n"
    :filled(name) => "FILLED {id} {name}\n"
    :nobody_left => "UNFILLED {id} nobody is left\n"
    :job_over => "UNFILLED {id} the job is over\n"
    :canceled(_) => "CANCELED {id}\n"
    :hours_changed(_, _, _) => "CHANGED {id} {absence.job.text()}\n"
  }
}

fn substitute_line(id: AbsenceId, job: Job, event: Event) -> Text {
  claim if event is :passed(_, reason) { result == "ENDED {id} {reason.name}\n" }

  match event {
    :offered(offer) => "OFFER {id} {job.text()} {time.format_ms(offer.expires)}\n"
    :passed(_, reason) => "ENDED {id} {reason.name}\n"
    :filled(_) => "BOOKED {id} {job.text()}\n"
    :canceled(_) => "CANCELED {id} {job.text()}\n"
    :hours_changed(_, _, _) => "CHANGED {id} {job.text()}\n"
    :posted | :standing_by | :nobody_left | :job_over =>
      panic("a substitute is only sent the events that are about them")
  }
}
