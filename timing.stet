// Tells the caller when to look again, so that it can set one timer and needn't poll.

part of waitingroom

// Returns the next time after now at which a rest ends, or a waiting request drops a preference or
// overflows. Until then, calling assign again is only useful if the room has been changed.
pub fn Room.next_deadline(self, now: Moment) -> Moment? {
  claim if result is some(deadline) { deadline > now and @is_deadline(deadline) }
  claim every _, seat in @seats {
    if seat.rests_until is some(end) { is_not_missed(end, result, now) }
  }

  claim every _, ticket in @tickets {
    if ticket.agent is none { misses_no_wait(ticket, result, now) }
  }

  // A caller who sleeps until then leaves nobody waiting beside an agent who suits them, whenever
  // it last assigned.
  claim every later: Moment {
    if is_before_deadline(later, result, now) {
      every _, ticket in @tickets {
        if ticket.agent is none { not @can_serve(ticket, later) }
      }
    }
  }

  var next: Moment? = none
  for _, seat in @seats { next = sooner(next, seat.rests_until, now) }
  for _, ticket in @tickets {
    if ticket.agent is none { next = sooner(next, ticket.next_deadline(now), now) }
  }

  next
}

fn Ticket.next_deadline(self, now: Moment) -> Moment? {
  claim misses_no_wait(self, result, now)
  claim if result is some(deadline) { deadline > now and ends_a_wait(self, deadline) }

  var next = sooner(none, @overflows_at(), now)
  for wish in @request.preferred { next = sooner(next, @since + wish.drop_after, now) }
  next
}

// Returns the candidate if it's still to come and beats the best so far, and otherwise the best.
fn sooner(best: Moment?, candidate: Moment?, now: Moment) -> Moment? {
  time = candidate else return best
  if time <= now { best } else { min(time, best else time) }
}
