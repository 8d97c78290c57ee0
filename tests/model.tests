// Compares a Room with a slow model that is written from the spec and NOTES.md. The model counts
// whole seconds, keeps no loads or totals, and starts its search afresh after each assignment.
import random
import waitingroom { Agent, Holdup, Obstacle, Request, Room }
import ./helpers { assigned, at, wish }

// Few values, so that steps often name the same agent, request or skill.
type Small = Int where 0 <= it <= 3
type Positive = Int where 1 <= it <= 3
type RequestId = Int where 0 <= it <= 7
type Talent = red | green | blue
type Talents = List<Talent> where not it.is_empty()

data AgentPlan {
  id: Small,
  skills: List<Talent>,
  capacity: Small,
  rest: Small,
  answer_within: Positive? = none,
  miss_limit: Positive? = none,
}

data RequestPlan {
  id: RequestId,
  required: List<Talent>,
  preferred: List<(Talent, Small)>,
  overflow_after: Small?,
  retry_after: Small = 3,
}

type Step =
  | set_agent(AgentPlan)
  | remove_agent(Small)
  | set_paused(Small, Bool)
  | set_reserve(Talents, Small)
  | add_request(RequestPlan, Small)  // With how long it has already waited.
  | finish(RequestId, Small?)        // With who reports it, or none for whoever is carrying it.
  | accept(RequestId, Small?)
  | decline(RequestId, Small?)
  | transfer(RequestId, Small?, Small)  // With the colleague last.
  | take_back
  | cancel(RequestId)
  | advance(Small)
  | set_clock_back
  | assign

data Worker { plan: AgentPlan, is_paused: Bool = false, rest_ends: List<Int> = [], misses: Int = 0 }

data Job {
  plan: RequestPlan,
  since: Int,
  worker: Small? = none,
  lapses_at: Int? = none,
  is_excused: Bool = false,          // Whether its worker has answered since being given it.
  retries: List<(Small, Int)> = [],  // Every pass, with its worker and the end of its wait.
}

data Kept { skills: Set<Talent>, places: Int }

// The jobs are in the order that they were added. A worker moves to the end when it's given a job.
data Model {
  now: Int = 0,
  workers: List<Worker> = [],
  jobs: List<Job> = [],
  reserves: List<Kept> = [],
}

fn Model.load(self, worker: Worker) -> Int { @jobs.count(job => job.worker == worker.plan.id) }

fn Model.places(self, worker: Worker) -> Int {
  if worker.is_paused or worker.rest_ends.any(end => @now < end) { return 0 }
  max(worker.plan.capacity - @load(worker), 0)
}

fn Worker.has_all(self, skills: Set<Talent>) -> Bool { Set.of(@plan.skills).has_all(skills) }

fn Worker.miss(edit self) {
  @misses += 1
  if @plan.miss_limit is some(limit) and @misses >= limit { @is_paused = true }
}

fn Model.supply(self, kept: Kept) -> Int {
  @workers.filter(worker => worker.has_all(kept.skills)).sum(worker => @places(worker))
}

fn Model.may_use(self, kept: Kept, job: Job) -> Bool {
  if job.plan.overflow_after is some(limit) and @now - job.since >= limit { return true }
  asked = job.plan.required + job.plan.preferred.map(p => p.0)
  asked.any(skill => kept.skills.has(skill))
}

// Whether the reserve keeps this job from taking one of the worker's places.
fn Model.is_reserved(self, kept: Kept, worker: Worker, job: Job) -> Bool {
  worker.has_all(kept.skills) and not @may_use(kept, job) and @supply(kept) - 1 < kept.places
}

fn Job.retry_end(self, worker_id: Int) -> Int? {
  @retries.filter(retry => retry.0 == worker_id).map(retry => retry.1).max()
}

fn Job.pass(edit self, now: Int) {
  @retries.push((@worker else panic("it has a worker"), now + @plan.retry_after))
  @worker = none
  @lapses_at = none
}

// This leaves out the reserves.
fn Model.can_carry(self, worker: Worker, job: Job) -> Bool {
  if job.retries.any(((id, end)) => id == worker.plan.id and @now < end) { return false }
  skills = worker.plan.skills
  waited = @now - job.since
  needed = job.plan.required + job.plan.preferred.filter(p => waited < p.1).map(p => p.0)
  @places(worker) > 0 and needed.all(skill => skills.has(skill))
}

fn Model.suits(self, worker: Worker, job: Job) -> Bool {
  @can_carry(worker, job) and not @reserves.any(kept => @is_reserved(kept, worker, job))
}

// The reserves that keep a waiting job from one of the worker's free places.
fn Model.reserves_holding(self, worker: Worker, job: Job) -> List<Kept> {
  @reserves.filter(kept => @places(worker) > 0 and @is_reserved(kept, worker, job))
}

// Tries the transfer on a copy, and returns the reserves that have suffered.
fn Model.reserves_broken(self, colleague: Worker, job: Job) -> List<Kept> {
  var after = copy self
  after.give(job.plan.id, colleague)
  @reserves.filter(kept => {
    after.supply(kept) < min(kept.places, @supply(kept)) and not @may_use(kept, job)
  })
}

fn Model.obstacles(self, worker: Worker, job: Job, in_the_way: [Kept]) -> List<Obstacle> {
  var obstacles = List<Obstacle>()
  if worker.is_paused { obstacles.push(:paused) }
  if @load(worker) >= worker.plan.capacity { obstacles.push(:full) }
  if worker.rest_ends.max() is some(end) and @now < end { obstacles.push(:resting(at(end))) }
  for skill in Set.of(job.plan.preferred.map(p => p.0)) {
    wait = job.plan.preferred.filter(p => p.0 == skill).map(p => p.1).max() else continue
    if not worker.plan.skills.has(skill) and @now < job.since + wait {
      obstacles.push(:lacks_preferred(skill.name, at(job.since + wait)))
    }
  }

  in_order = in_the_way.sorted_by(kept => {
    (kept.skills.size, kept.skills.filter_map(skill => worker.plan.skills.find(skill)).sorted())
  })

  for kept in in_order {
    skills = names(kept.skills.keys()).sorted()
    obstacles.push(:reserved(skills, job.plan.overflow_after.map(s => at(job.since + s))))
  }

  if job.retry_end(worker.plan.id) is some(end) and @now < end { obstacles.push(:passed(at(end))) }
  obstacles
}

fn Model.line(self) -> List<Job> {
  @jobs.filter(job => job.worker is none).sorted_by(j => j.since)
}

fn Model.give(edit self, job_id: Int, worker: Worker) {
  now = @now
  edit job = @job(job_id) else panic("it's in the model")
  job.worker = worker.plan.id
  job.lapses_at = worker.plan.answer_within.map(wait => now + wait)
  job.is_excused = false
  @workers.retain(other => other.plan.id != worker.plan.id)
  @workers.push(worker)
}

fn Model.assign(edit self) -> Text {
  var made = List<Text>()
  loop {
    line = @line()
    job = line.first_where(job => @workers.any(worker => @suits(worker, job))) else break
    ranked = @workers.filter(worker => @suits(worker, job)).sorted_by(worker => {
      skills = Talent.all.filter(skill => worker.plan.skills.has(skill))
      met = skills.count(skill => job.plan.preferred.any(p => p.0 == skill))
      retry_end = job.retry_end(worker.plan.id)
      (retry_end is not none, retry_end else 0, skills.size, -met, @load(worker))
    })

    chosen = ranked[0]
    @give(job.plan.id, chosen)
    made.push("{job.plan.id}:{chosen.plan.id}")
  }

  made.join(" ")
}

fn Model.has_lapsed(self, job: Job) -> Bool { job.lapses_at is some(end) and @now >= end }

fn Model.lapsed_offers(self) -> List<Job> {
  @jobs.filter(job => @has_lapsed(job)).sorted_by(job => job.since)
}

fn Model.next_deadline(self) -> Int? {
  if @jobs.any(job => @has_lapsed(job)) { return @now }
  if @line().any(job => @workers.any(worker => @suits(worker, job))) { return @now }
  var ends = @workers.filter_map(worker => worker.rest_ends.max())
  ends += @jobs.filter_map(job => job.lapses_at)
  for job in @line() {
    for (_, wait) in job.plan.preferred { ends.push(job.since + wait) }
    if job.plan.overflow_after is some(wait) { ends.push(job.since + wait) }
    ends += job.retries.filter_map(((id, _)) => job.retry_end(id))
  }

  ends.filter(end => end > @now).min()
}

fn Model.carried_by(self, worker_id: Int) -> List<Text> {
  carried = @jobs.filter(job => job.worker == worker_id).sorted_by(job => job.since)
  carried.map(job => "{job.plan.id}")
}

fn Model.worker(self, id: Int) -> edit Worker? { @workers.first_where(w => w.plan.id == id) }
fn Model.job(self, id: Int) -> edit Job? { @jobs.first_where(job => job.plan.id == id) }

fn Model.carrier(self, job_id: Int) -> edit Worker {
  @worker(@reporter(job_id, none)) else panic("a job's worker is in the model")
}

fn Model.reporter(self, job_id: Int, named: Small?) -> Int {
  named else @job(job_id)?.worker else 0
}

// A step that the model refuses fails with the words that the room should give.
data Refused { words: Text }

fn Model.known_worker(self, id: Int) -> Worker {
  @worker(id) else fail Refused { words: "there is no agent {id}" }
}

fn Model.known_job(self, id: Int) -> Job {
  @job(id) else fail Refused { words: "there is no request {id}" }
}

// The job that a report is about, which has to be with the reporter.
fn Model.carried_job(self, id: Int, named: Small?) -> Job {
  job = @known_job(id)
  carrier = job.worker else fail Refused { words: "request {id} hasn't been given to an agent" }
  reporter = @reporter(id, named)
  if carrier != reporter {
    fail Refused { words: "request {id} isn't with agent {reporter}" }
  }

  job
}

fn Model.accepted_job(self, id: Int, named: Small?) -> Job {
  job = @carried_job(id, named)
  if job.lapses_at is not none { fail Refused { words: "request {id} hasn't been accepted" } }
  job
}

fn Model.answerable_job(self, id: Int, named: Small?) -> Job {
  job = @carried_job(id, named)
  if @has_lapsed(job) {
    fail Refused { words: "the offer of request {id} has lapsed" }
  }

  job
}

fn cannot_take(worker: Worker, job: Job, reason: Str? = none) -> Refused {
  words = "agent {worker.plan.id} can't take request {job.plan.id}"
  Refused { words: if reason is some(why) { "{words}: {worker.plan.id} {why}" } else { words } }
}

fn check_skills(worker: Worker, job: Job) {
  missing = Set.of(job.plan.required).keys().filter(skill => not worker.plan.skills.has(skill))
  if not missing.is_empty() {
    fail cannot_take(worker, job, "lacks {names(missing).join(" and ")}")
  }
}

// The job's worker accepts it as an offer, or declines it.
fn Model.answer(edit self, job_id: Int) {
  worker_id = @reporter(job_id, none)
  @carrier(job_id).misses = 0
  for edit job in @jobs {
    if job.worker == worker_id { job.is_excused = true }
  }
}

fn Model.transfer(edit self, job: Job, colleague: Worker) {
  if job.worker == colleague.plan.id { fail cannot_take(colleague, job) }
  check_skills(colleague, job)
  broken = @reserves_broken(colleague, job)
  if not @can_carry(colleague, job) or not broken.is_empty() {
    reasons = @obstacles(colleague, job, broken).map(obstacle => "{obstacle}")
    fail cannot_take(colleague, job, reasons.join(" and "))
  }

  @give(job.plan.id, colleague)
}

// Takes a step other than assigning, or fails if it's refused.
fn Model.apply(edit self, step: Step) {
  match step {
    :set_agent(plan) => {
      if edit @worker(plan.id) is some(worker) {
        worker.plan = plan
      } else {
        @workers.push(Worker { plan })
      }
    }
    :remove_agent(id) => {
      _ = @known_worker(id)
      @workers.retain(worker => worker.plan.id != id)
      for edit job in @jobs {
        if job.worker == id { job = Job { ..job, worker: none, lapses_at: none } }
      }
    }
    :set_paused(id, is_paused) => {
      edit worker = @worker(id) else fail Refused { words: "there is no agent {id}" }
      worker.is_paused = is_paused
      if not is_paused { worker.misses = 0 }
    }
    :set_reserve(skills, places) => {
      @reserves.retain(kept => kept.skills != Set.of(skills))
      @reserves.push(Kept { skills: Set.of(skills), places })
    }
    :add_request(plan, waited) => {
      if @job(plan.id) is not none {
        fail Refused { words: "request {plan.id} is already in the room" }
      }

      @jobs.push(Job { plan, since: @now - waited })
    }
    :finish(id, named) => {
      _ = @accepted_job(id, named)
      now = @now
      edit worker = @carrier(id)
      if worker.plan.rest > 0 { worker.rest_ends.push(now + worker.plan.rest) }
      @jobs.retain(job => job.plan.id != id)
    }
    :accept(id, named) => {
      offer = @answerable_job(id, named)
      if offer.lapses_at is none { return }
      check_skills(@carrier(id), offer)
      @answer(id)
      edit job = @job(id) else panic("it has a worker")
      job.lapses_at = none
    }
    :decline(id, named) => {
      _ = @answerable_job(id, named)
      @answer(id)
      now = @now
      edit job = @job(id) else panic("it has a worker")
      job.pass(now)
    }
    :transfer(id, named, colleague) => @transfer(@accepted_job(id, named), @known_worker(colleague))
    :take_back => {
      now = @now
      for offer in @lapsed_offers() {
        if not offer.is_excused { @carrier(offer.plan.id).miss() }
        edit job = @job(offer.plan.id) else panic("it has lapsed")
        job.pass(now)
      }
    }
    :cancel(id) => {
      _ = @known_job(id)
      @jobs.retain(job => job.plan.id != id)
    }
    :advance(seconds) => @now += seconds
    :set_clock_back => @now -= 1
    :assign => {}
  }
}

fn names(talents: [Talent]) -> List<Text> { talents.map(talent => Text(talent.name)) }

fn agent_of(plan: AgentPlan) -> Agent {
  Agent {
    id: "{plan.id}",
    skills: Set.of(names(plan.skills)),
    capacity: plan.capacity,
    rest: plan.rest * 1s,
    answer_within: plan.answer_within.map(seconds => seconds * 1s),
    miss_limit: plan.miss_limit,
  }
}

fn request_of(plan: RequestPlan) -> Request {
  Request {
    id: "{plan.id}",
    required: names(plan.required),
    preferred: plan.preferred.map(((skill, seconds)) => wish(skill.name, seconds * 1s)),
    overflow_after: plan.overflow_after.map(seconds => seconds * 1s),
    retry_after: plan.retry_after * 1s,
  }
}

// The model hasn't taken the step yet.
fn apply_to_room(edit room: Room, step: Step, model: Model) {
  match step {
    :set_agent(plan) => room.set_agent(agent_of(plan))
    :remove_agent(id) => {
      taken_back = room.remove_agent("{id}")
      expect taken_back == model.carried_by(id)
    }
    :set_paused(id, is_paused) => if is_paused { room.pause("{id}") } else { room.resume("{id}") }
    :set_reserve(skills, places) => room.set_reserve(names(skills), places)
    :add_request(plan, waited) => room.add_request(request_of(plan), at(model.now - waited))
    :finish(id, named) => _ = room.finish("{id}", "{model.reporter(id, named)}", at(model.now))
    :accept(id, named) => room.accept("{id}", "{model.reporter(id, named)}", at(model.now))
    :decline(id, named) => room.decline("{id}", "{model.reporter(id, named)}", at(model.now))
    :transfer(id, named, colleague) =>
      room.transfer("{id}", "{model.reporter(id, named)}", "{colleague}", at(model.now))
    :take_back => {
      offers = room.take_back(at(model.now)).map(offer => (offer.request, some(offer.agent)))
      expect offers
        == model.lapsed_offers().map(job => ("{job.plan.id}", job.worker.map(id => "{id}")))
    }
    :cancel(id) => _ = room.cancel("{id}")
    :advance(_) | :set_clock_back | :assign => {}
  }
}

fn expect_true_explanation(room: Room, model: Model, job: Job) {
  qualified = model.workers.filter(w => job.plan.required.all(skill => w.plan.skills.has(skill)))
  is_ready = model.workers.any(worker => model.suits(worker, job))
  match room.explain("{job.plan.id}", at(model.now)) else panic("it's waiting") {
    :ready => expect is_ready
    :nobody_qualifies(missing) => {
      absent = job.plan.required.filter(s => not model.workers.any(w => w.plan.skills.has(s)))
      expect qualified.is_empty() and missing == names(Set.of(absent).keys())
      expect not job.plan.required.is_empty()
    }
    :no_agents => expect model.workers.is_empty() and job.plan.required.is_empty()
    :held_up(holdups) => {
      expect not is_ready and not qualified.is_empty()
      expect holdups == qualified.sorted_by(w => w.plan.id).map(w => {
        obstacles = model.obstacles(w, job, model.reserves_holding(w, job))
        Holdup { agent: "{w.plan.id}", obstacles }
      })
    }
  }
}

// Nothing can be served or lapses before the next deadline, whether or not the caller has just
// assigned.
fn expect_quiet_until_deadline(room: Room, model: Model) {
  var later = copy model
  end = room.next_deadline(at(model.now))?.seconds() else model.now + 20
  for now in model.now..end {
    later.now = now
    expect later.assign() == "" and not later.jobs.any(job => later.has_lapsed(job))
  }
}

fn expect_same_agents(room: Room, model: Model) {
  for id in 0..=3 {
    expect room.carried_by("{id}") == model.carried_by(id)
    seat = room.seat("{id}")
    if model.worker(id) is some(worker) {
      expect seat?.agent == agent_of(worker.plan)
      expect seat?.load == model.load(worker)
      expect seat?.is_paused == worker.is_paused
      expect seat?.misses == worker.misses
      expect seat?.rests_until == worker.rest_ends.max().map(end => at(end))
    } else {
      expect seat is none
    }
  }
}

fn expect_same_requests(room: Room, model: Model) {
  for id in 0..=7 {
    ticket = room.ticket("{id}")
    if model.job(id) is some(job) {
      expect ticket?.request == request_of(job.plan)
      expect ticket?.since == at(job.since)
      expect ticket?.agent == job.worker.map(worker_id => "{worker_id}")
      expect ticket?.lapses_at == job.lapses_at.map(end => at(end))
    } else {
      expect ticket is none
    }
  }
}

fn expect_agreement(steps: [Step]) {
  var room = Room.new(), model = Model {}
  for step in steps {
    var refusal: Text? = none, expected_refusal: Text? = none
    apply_to_room(edit room, step, model) catch e { refusal = "{e}" }
    model.apply(step) catch e { expected_refusal = e.words }
    expect refusal == expected_refusal
    if step is :assign {
      expect assigned(edit room, at(model.now)) == model.assign()
      has_lapsed_offer = model.jobs.any(job => model.has_lapsed(job))
      expect (room.next_deadline(at(model.now)) == at(model.now)) == has_lapsed_offer
    }

    expect_quiet_until_deadline(room, model)
    expect room.waiting() == model.line().map(job => "{job.plan.id}")
    for job in model.line() { expect_true_explanation(room, model, job) }
    expect room.next_deadline(at(model.now)) == model.next_deadline().map(end => at(end))
    expect_same_agents(room, model)
    expect_same_requests(room, model)
  }
}

test "a room agrees with the model" (steps: List<Step>) { expect_agreement(steps) }

fn draw_talent(edit rng: random.Rng) -> Talent { Talent.all[rng.below(3)] }

fn draw_talents(edit rng: random.Rng, most: Int) -> List<Talent> {
  List.filled_by(rng.below(most + 1), _ => draw_talent(edit rng))
}

fn draw_step(edit rng: random.Rng) -> Step {
  small = rng.below(4)
  id = rng.below(8)
  match rng.below(22) {
    0 | 1 => {
      skills = draw_talents(edit rng, 4)
      :set_agent(AgentPlan { id: small, skills, capacity: rng.below(4), rest: rng.below(4) })
    }
    2 => if rng.below(4) == 0 {
      :remove_agent(small)
    } else {
      :set_paused(small, rng.below(3) == 0)
    }
    3 => :set_reserve([draw_talent(edit rng)] + draw_talents(edit rng, 2), small)
    4..=8 => {
      plan = RequestPlan {
        id,
        required: draw_talents(edit rng, 1),
        preferred: draw_talents(edit rng, 2).map(skill => (skill, rng.below(4))),
        overflow_after: if small == 0 { none } else { rng.below(4) },
      }

      :add_request(plan, if rng.below(4) == 0 { rng.below(4) } else { 0 })
    }
    9..=12 => :finish(id, none)
    13 | 14 => :finish(id, small)
    15 => :cancel(id)
    16 | 17 => if small == 0 { :set_clock_back } else { :advance(1) }
    else => :assign
  }
}

// Most agents have an answer time on such a day, and many of its steps are about offers.
fn draw_step_with_offers(edit rng: random.Rng) -> Step {
  id = rng.below(8)
  named: Small? = if rng.below(4) == 0 { rng.below(4) } else { none }
  match rng.below(12) {
    0 | 1 => :accept(id, named)
    2 => :decline(id, named)
    3 => :take_back
    4 => :advance(1)
    else => match draw_step(edit rng) {
      :set_agent(plan) => {
        answer_within = draw_positive(edit rng)
        :set_agent(AgentPlan { ..plan, answer_within, miss_limit: draw_positive(edit rng) })
      }
      :add_request(plan, waited) =>
        :add_request(RequestPlan { ..plan, retry_after: rng.below(4) }, waited)
      step => step
    }
  }
}

// Agents have many skills on such a day, so that reserves often cover both ends of a transfer.
fn draw_step_with_transfers(edit rng: random.Rng) -> Step {
  if rng.below(3) == 0 {
    named: Small? = if rng.below(8) == 0 { rng.below(4) } else { none }
    return :transfer(rng.below(8), named, rng.below(4))
  }

  match if rng.below(2) == 0 { draw_step(edit rng) } else { draw_step_with_offers(edit rng) } {
    :set_agent(plan) =>
      :set_agent(AgentPlan { ..plan, skills: plan.skills + draw_talents(edit rng, 3) })
    step => step
  }
}

fn draw_positive(edit rng: random.Rng) -> Positive? { Positive.of(rng.below(4)) }

// Generated lists of steps are short, and seldom fill a room.
test "a room agrees with the model over a long, busy day" (seed: u64) {
  var rng = random.new(seed)
  expect_agreement(List.filled_by(300, _ => draw_step(edit rng)))
}

test "a room agrees with the model over a long day of offers" (seed: u64) {
  var rng = random.new(seed)
  expect_agreement(List.filled_by(400, _ => draw_step_with_offers(edit rng)))
}

test "a room agrees with the model over a long day of transfers" (seed: u64) {
  var rng = random.new(seed)
  expect_agreement(List.filled_by(400, _ => draw_step_with_transfers(edit rng)))
}
