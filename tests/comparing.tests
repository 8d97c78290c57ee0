// Takes a Room and the model through the same steps, and compares all that they show after each.
import waitingroom { Agent, Holdup, Request, Room }
import ./helpers { assigned, at, wish }
import ./model { AgentPlan, Job, Model, RequestPlan, Step, names }

fn agent_of(plan: AgentPlan) -> Agent {
  Agent {
    id: "{plan.id}",
    skills: Set.of(names(plan.skills)),
    capacity: plan.capacity,
    rest: plan.rest * 1s,
    answer_within: plan.answer_within.map(seconds => seconds * 1s),
    miss_limit: plan.miss_limit,
  }
}

fn request_of(plan: RequestPlan) -> Request {
  Request {
    id: "{plan.id}",
    required: names(plan.required),
    preferred: plan.preferred.map(((skill, seconds)) => wish(skill.name, seconds * 1s)),
    overflow_after: plan.overflow_after.map(seconds => seconds * 1s),
    retry_after: plan.retry_after * 1s,
  }
}

// The model hasn't taken the step yet.
fn apply_to_room(edit room: Room, step: Step, model: Model) {
  match step {
    :set_agent(plan) => room.set_agent(agent_of(plan))
    :remove_agent(id) => {
      taken_back = room.remove_agent("{id}")
      expect taken_back == model.carried_by(id)
    }
    :set_paused(id, is_paused) => if is_paused { room.pause("{id}") } else { room.resume("{id}") }
    :set_reserve(skills, places) => room.set_reserve(names(skills), places)
    :add_request(plan, waited) => room.add_request(request_of(plan), at(model.now - waited))
    :finish(id, named) => _ = room.finish("{id}", "{model.reporter(id, named)}", at(model.now))
    :accept(id, named) => room.accept("{id}", "{model.reporter(id, named)}", at(model.now))
    :decline(id, named) => room.decline("{id}", "{model.reporter(id, named)}", at(model.now))
    :transfer(id, named, colleague) =>
      room.transfer("{id}", "{model.reporter(id, named)}", "{colleague}", at(model.now))
    :take_back => {
      offers = room.take_back(at(model.now)).map(offer => (offer.request, some(offer.agent)))
      expect offers
        == model.lapsed_offers().map(job => ("{job.plan.id}", job.worker.map(id => "{id}")))
    }
    :cancel(id) => _ = room.cancel("{id}")
    :advance(_) | :set_clock_back | :assign => {}
  }
}

fn expect_true_explanation(room: Room, model: Model, job: Job) {
  qualified = model.workers.filter(w => job.plan.required.all(skill => w.plan.skills.has(skill)))
  is_ready = model.workers.any(worker => model.suits(worker, job))
  match room.explain("{job.plan.id}", at(model.now)) else panic("it's waiting") {
    :ready => expect is_ready
    :nobody_qualifies(missing) => {
      absent = job.plan.required.filter(s => not model.workers.any(w => w.plan.skills.has(s)))
      expect qualified.is_empty() and missing == names(Set.of(absent).keys())
      expect not job.plan.required.is_empty()
    }
    :no_agents => expect model.workers.is_empty() and job.plan.required.is_empty()
    :held_up(holdups) => {
      expect not is_ready and not qualified.is_empty()
      expect holdups == qualified.sorted_by(w => w.plan.id).map(w => {
        obstacles = model.obstacles(w, job, model.reserves_holding(w, job))
        Holdup { agent: "{w.plan.id}", obstacles }
      })
    }
  }
}

// Nothing can be served or lapses before the next deadline, whether or not the caller has just
// assigned.
fn expect_quiet_until_deadline(room: Room, model: Model) {
  var later = copy model
  end = room.next_deadline(at(model.now))?.seconds() else model.now + 20
  for now in model.now..end {
    later.now = now
    expect later.assign() == "" and not later.jobs.any(job => later.has_lapsed(job))
  }
}

fn expect_same_agents(room: Room, model: Model) {
  for id in 0..=3 {
    expect room.carried_by("{id}") == model.carried_by(id)
    seat = room.seat("{id}")
    if model.worker(id) is some(worker) {
      expect seat?.agent == agent_of(worker.plan)
      expect seat?.load == model.load(worker)
      expect seat?.is_paused == worker.is_paused
      expect seat?.misses == worker.misses
      expect seat?.rests_until == worker.rest_ends.max().map(end => at(end))
    } else {
      expect seat is none
    }
  }
}

fn expect_same_requests(room: Room, model: Model) {
  for id in 0..=7 {
    ticket = room.ticket("{id}")
    if model.job(id) is some(job) {
      expect ticket?.request == request_of(job.plan)
      expect ticket?.since == at(job.since)
      expect ticket?.agent == job.worker.map(worker_id => "{worker_id}")
      expect ticket?.lapses_at == job.lapses_at.map(end => at(end))
    } else {
      expect ticket is none
    }
  }
}

pub fn expect_agreement(steps: [Step]) {
  var room = Room.new(), model = Model {}
  for step in steps {
    var refusal: Text? = none, expected_refusal: Text? = none
    apply_to_room(edit room, step, model) catch e { refusal = "{e}" }
    model.apply(step) catch e { expected_refusal = e.words }
    expect refusal == expected_refusal
    if step is :assign {
      expect assigned(edit room, at(model.now)) == model.assign()
      has_lapsed_offer = model.jobs.any(job => model.has_lapsed(job))
      expect (room.next_deadline(at(model.now)) == at(model.now)) == has_lapsed_offer
    }

    expect_quiet_until_deadline(room, model)
    expect room.waiting() == model.line().map(job => "{job.plan.id}")
    for job in model.line() { expect_true_explanation(room, model, job) }
    expect room.next_deadline(at(model.now)) == model.next_deadline().map(end => at(end))
    expect_same_agents(room, model)
    expect_same_requests(room, model)
  }
}
