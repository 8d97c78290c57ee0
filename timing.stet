// Tells the caller when to look again, so that it can set one timer and needn't poll.

part of waitingroom

// Returns when to call assign next. That's now if a request can be served already, since a wait may
// have ended after the caller last assigned, or if an offer has lapsed. Otherwise it's the next
// time at which a rest ends, an offer lapses, or a waiting request drops a preference, overflows or
// ends a retry wait. Until then, assigning is only useful if the room has been changed.
pub fn Room.next_deadline(self, now: Moment) -> Moment? {
  claim if @can_serve_any(now) or @has_lapsed_offer(now) {
    result == now
  } else {
    @is_next_expiry(result, now)
  }

  // A caller who sleeps until then leaves nobody waiting beside an agent who suits them, or on an
  // offer that has lapsed, whenever it last assigned.
  claim every later: Moment {
    if is_before_deadline(later, result, now) {
      not @can_serve_any(later) and not @has_lapsed_offer(later)
    }
  }

  if @has_match(now) { now } else { @next_expiry(now) }
}

// The first time after now at which a rest, an offer or a waiting request's wait ends, or now if an
// offer has lapsed.
fn Room.next_expiry(self, now: Moment) -> Moment? {
  claim if @has_lapsed_offer(now) { result == now } else { @is_next_expiry(result, now) }
  claim every later: Moment {
    if is_before_deadline(later, result, now) {
      every _, ticket in @tickets {
        if ticket.agent is none { @can_serve(ticket, later) == @can_serve(ticket, now) }
      }
    }
  }

  var next: Moment? = none
  for _, seat in @seats { next = sooner(next, seat.rests_until, now) }
  for _, ticket in @tickets {
    // Left to find these, the prover needs its longer search.
    invariant if next is some(time) { time > now and @is_deadline(time) }
    invariant every _, seat in @seats {
      if seat.rests_until is some(end) { wakes_in_time(end, next, now) }
    }

    invariant every id, done in @tickets {
      if not _rest.has(id) and done.lapses_at is some(end) {
        end > now and wakes_in_time(end, next, now)
      }
    }

    invariant every id, done in @tickets {
      if not _rest.has(id) and done.agent is none { wakes_for_every_wait(done, next, now) }
    }

    if ticket.has_lapsed(now) { return now }
    expiry = if ticket.agent is none { ticket.next_expiry(now) } else { ticket.lapses_at }
    next = sooner(next, expiry, now)
  }

  next
}

fn Ticket.next_expiry(self, now: Moment) -> Moment? {
  claim wakes_for_every_wait(self, result, now)
  claim if result is some(deadline) { deadline > now and ends_a_wait(self, deadline) }

  var next = sooner(none, @overflows_at(), now)
  for wish in @request.preferred { next = sooner(next, @since + wish.drop_after, now) }
  for _, passed_at in @passes { next = sooner(next, passed_at + @request.retry_after, now) }
  next
}

// Returns the candidate if it's still to come and beats the best so far, and otherwise the best.
fn sooner(best: Moment?, candidate: Moment?, now: Moment) -> Moment? {
  time = candidate else return best
  if time <= now { best } else { min(time, best else time) }
}

// While the room isn't changed, an agent who suits a request goes on suiting it.
pub proof fn waiting_only_widens(room: Room, now: Moment, later: Moment) {
  require now <= later
  claim every _, seat in room.seats {
    every _, ticket in room.tickets {
      if room.suits(seat, ticket, now) { room.suits(seat, ticket, later) }
    }
  }
}
