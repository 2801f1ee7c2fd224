// The terms in which claims speak of the saved data. None of this runs.
part of state

// ## The absences

// Nobody has two jobs that overlap, counting both their bookings and the offers that they hold.
pub spec fn State.has_no_clash(self) -> Bool {
  every first: AbsenceId, second: AbsenceId {
    if first != second and @absences.row(first) is some(a) and @absences.row(second) is some(b) {
      a.taker() is none or a.taker() != b.taker() or not a.job.shift.overlaps(b.job.shift)
    }
  }
}

pub proof fn new_state_has_no_clash() { claim State {}.has_no_clash() }

// Whether someone has neither a booking nor an offer in these hours.
pub spec fn State.is_free(self, name: Name, shift: Shift) -> Bool {
  every id: AbsenceId {
    if @absences.row(id) is some(absence) and absence.taker() == name {
      not absence.job.shift.overlaps(shift)
    }
  }
}

pub spec fn State.has_same_jobs(self, before: State) -> Bool {
  every id: AbsenceId { @absences.row(id)?.job == before.absences.row(id)?.job }
}

// ## The history

// Whether the history tells of this event.
pub spec fn State.has_entry(self, id: AbsenceId, event: Event) -> Bool {
  any key: EntryId {
    @history.row(key) is some(entry) and entry.absence == id and entry.event == event
  }
}

// Whether this absence has passed on from someone, who lost its offer or withdrew.
pub spec fn State.has_lost(self, id: AbsenceId, name: Name) -> Bool {
  any key: EntryId {
    @history.row(key) is some(entry)
      and entry.absence == id
      and entry.event is :passed(from, _)
      and from == name
  }
}

// Whether the history has an offer of this absence to someone.
pub spec fn State.was_offered(self, id: AbsenceId, name: Name) -> Bool {
  any key: EntryId {
    @history.row(key) is some(entry)
      and entry.absence == id
      and entry.event is :offered(offer)
      and offer.holder == name
  }
}

// Whether this is an absence's job, with the hours that it had just after an entry was made. Those
// are the ones that its next change replaced, or else the ones that it still has.
pub spec fn State.had_job_at(self, id: AbsenceId, key: EntryId, job: Job) -> Bool {
  absence = @absences.row(id) else return false
  (job == absence.job and every later: EntryId { not (key < later and @changes_hours(id, later)) })
    or any next: EntryId {
      key < next
        and @history.row(next) is some(entry)
        and entry.absence == id
        and entry.event is :hours_changed(from, _, _)
        and job == Job { ..absence.job, shift: from }
        and every between: EntryId { not (key < between < next and @changes_hours(id, between)) }
    }
}

spec fn State.changes_hours(self, id: AbsenceId, key: EntryId) -> Bool {
  @history.row(key) is some(entry)
    and entry.absence == id
    and entry.event is :hours_changed(_, _, _)
}

// Whether this absence had already passed on from someone when an entry was made.
pub spec fn State.had_lost_before(self, id: AbsenceId, name: Name, key: EntryId) -> Bool {
  any earlier: EntryId {
    earlier < key
      and @history.row(earlier) is some(entry)
      and entry.absence == id
      and entry.event is :passed(from, _)
      and from == name
  }
}

// ## How the two agree

// Clients learn of events from the history, so it has to tell the same story as the absences.
pub spec fn State.agrees_with_history(self) -> Bool {
  @is_each_status_told()
    and @is_each_loss_final()
    and @names_only_those_asked()
    and @is_history_in_order()
    and @names_nobody_after_their_turn()
}

spec fn State.is_each_status_told(self) -> Bool {
  every id: AbsenceId {
    if @absences.row(id)?.status.cause() is some(event) { @has_entry(id, event) }
  }
}

spec fn State.is_each_loss_final(self) -> Bool {
  every id: AbsenceId, name: Name {
    if @has_lost(id, name) {
      @absences.row(id) is some(absence) and not absence.status.is_about(name)
    }
  }
}

spec fn State.names_only_those_asked(self) -> Bool {
  every key: EntryId, name: Name {
    if @history.row(key) is some(entry) and entry.event.is_about(name) {
      @was_offered(entry.absence, name)
    }
  }
}

// The next entry will come after all of these.
spec fn State.is_history_in_order(self) -> Bool {
  every key: EntryId {
    if @history.row(key) is not none { key <= @history.size() }
  }
}

spec fn State.names_nobody_after_their_turn(self) -> Bool {
  every key: EntryId, name: Name {
    if @history.row(key) is some(entry) and entry.event.is_about(name) {
      not @had_lost_before(entry.absence, name, key)
    }
  }
}

pub proof fn new_state_agrees_with_history() { claim State {}.agrees_with_history() }

// Whether an event can be the next one for an absence. An offer has to end before another is made.
pub spec fn State.can_come_next(self, id: AbsenceId, event: Event) -> Bool {
  absence = @absences.row(id) else return false
  match event {
    :posted => false
    :standing_by => absence.status is :waiting
    :offered(offer) => absence.status is :waiting | :standing_by and not @has_lost(id, offer.holder)
    :passed(name, :withdrawn) => absence.status == :filled(name)
    :passed(name, _) | :filled(name) => absence.status is :offered(offer) and offer.holder == name
    :nobody_left | :job_over => absence.status is :waiting | :standing_by
    :canceled(taker) => absence.status is not :canceled(_) and taker == absence.taker()
    :hours_changed(from, _, taker) => from == absence.job.shift and taker == absence.taker()
  }
}
