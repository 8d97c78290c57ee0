// A slow model of a Room, written from the spec and NOTES.md. It counts whole seconds, keeps no
// loads or totals, and starts its search afresh after each assignment.
import waitingroom { Obstacle }
import ./helpers { at }

// Few values, so that steps often name the same agent, request or skill.
pub type Small = Int where 0 <= it <= 3
pub type Positive = Int where 1 <= it <= 3
pub type RequestId = Int where 0 <= it <= 7
pub type Talent = red | green | blue
pub type Talents = List<Talent> where not it.is_empty()

pub data AgentPlan {
  id: Small,
  skills: List<Talent>,
  capacity: Small,
  rest: Small,
  answer_within: Positive? = none,
  miss_limit: Positive? = none,
}

pub data RequestPlan {
  id: RequestId,
  required: List<Talent>,
  preferred: List<(Talent, Small)>,
  overflow_after: Small?,
  retry_after: Small = 3,
}

pub type Step =
  | set_agent(AgentPlan)
  | remove_agent(Small)
  | set_paused(Small, Bool)
  | set_reserve(Talents, Small)
  | add_request(RequestPlan, Small)  // With how long it has already waited.
  | finish(RequestId, Small?)        // With who reports it, or none for whoever is carrying it.
  | accept(RequestId, Small?)
  | decline(RequestId, Small?)
  | transfer(RequestId, Small?, Small)  // With the colleague last.
  | take_back
  | cancel(RequestId)
  | advance(Small)
  | set_clock_back
  | assign

pub data Worker {
  plan: AgentPlan,
  is_paused: Bool = false,
  rest_ends: List<Int> = [],
  misses: Int = 0,
}

pub data Job {
  plan: RequestPlan,
  since: Int,
  worker: Small? = none,
  lapses_at: Int? = none,
  is_excused: Bool = false,          // Whether its worker has answered since being given it.
  retries: List<(Small, Int)> = [],  // Every pass, with its worker and the end of its wait.
}

pub data Kept { skills: Set<Talent>, places: Int }

// The jobs are in the order that they were added. A worker moves to the end when it's given a job.
pub data Model {
  now: Int = 0,
  workers: List<Worker> = [],
  jobs: List<Job> = [],
  reserves: List<Kept> = [],
}

pub fn Model.load(self, worker: Worker) -> Int { @jobs.count(job => job.worker == worker.plan.id) }

fn Model.places(self, worker: Worker) -> Int {
  if worker.is_paused or worker.rest_ends.any(end => @now < end) { return 0 }
  max(worker.plan.capacity - @load(worker), 0)
}

fn Worker.has_all(self, skills: Set<Talent>) -> Bool { Set.of(@plan.skills).has_all(skills) }

fn Worker.miss(edit self) {
  @misses += 1
  if @plan.miss_limit is some(limit) and @misses >= limit { @is_paused = true }
}

fn Model.supply(self, kept: Kept) -> Int {
  @workers.filter(worker => worker.has_all(kept.skills)).sum(worker => @places(worker))
}

fn Model.may_use(self, kept: Kept, job: Job) -> Bool {
  if job.plan.overflow_after is some(limit) and @now - job.since >= limit { return true }
  asked = job.plan.required + job.plan.preferred.map(p => p.0)
  asked.any(skill => kept.skills.has(skill))
}

// Whether the reserve keeps this job from taking one of the worker's places.
fn Model.is_reserved(self, kept: Kept, worker: Worker, job: Job) -> Bool {
  worker.has_all(kept.skills) and not @may_use(kept, job) and @supply(kept) - 1 < kept.places
}

fn Job.retry_end(self, worker_id: Int) -> Int? {
  @retries.filter(retry => retry.0 == worker_id).map(retry => retry.1).max()
}

fn Job.pass(edit self, now: Int) {
  @retries.push((@worker else panic("it has a worker"), now + @plan.retry_after))
  @worker = none
  @lapses_at = none
}

// This leaves out the reserves.
fn Model.can_carry(self, worker: Worker, job: Job) -> Bool {
  if job.retries.any(((id, end)) => id == worker.plan.id and @now < end) { return false }
  skills = worker.plan.skills
  waited = @now - job.since
  needed = job.plan.required + job.plan.preferred.filter(p => waited < p.1).map(p => p.0)
  @places(worker) > 0 and needed.all(skill => skills.has(skill))
}

pub fn Model.suits(self, worker: Worker, job: Job) -> Bool {
  @can_carry(worker, job) and not @reserves.any(kept => @is_reserved(kept, worker, job))
}

// The reserves that keep a waiting job from one of the worker's free places.
pub fn Model.reserves_holding(self, worker: Worker, job: Job) -> List<Kept> {
  @reserves.filter(kept => @places(worker) > 0 and @is_reserved(kept, worker, job))
}

// Tries the transfer on a copy, and returns the reserves that have suffered.
fn Model.reserves_broken(self, colleague: Worker, job: Job) -> List<Kept> {
  var after = copy self
  after.give(job.plan.id, colleague)
  @reserves.filter(kept => {
    after.supply(kept) < min(kept.places, @supply(kept)) and not @may_use(kept, job)
  })
}

pub fn Model.obstacles(self, worker: Worker, job: Job, in_the_way: [Kept]) -> List<Obstacle> {
  var obstacles = List<Obstacle>()
  if worker.is_paused { obstacles.push(:paused) }
  if @load(worker) >= worker.plan.capacity { obstacles.push(:full) }
  if worker.rest_ends.max() is some(end) and @now < end { obstacles.push(:resting(at(end))) }
  for skill in Set.of(job.plan.preferred.map(p => p.0)) {
    wait = job.plan.preferred.filter(p => p.0 == skill).map(p => p.1).max() else continue
    if not worker.plan.skills.has(skill) and @now < job.since + wait {
      obstacles.push(:lacks_preferred(skill.name, at(job.since + wait)))
    }
  }

  in_order = in_the_way.sorted_by(kept => {
    (kept.skills.size, kept.skills.filter_map(skill => worker.plan.skills.find(skill)).sorted())
  })

  for kept in in_order {
    skills = names(kept.skills.keys()).sorted()
    obstacles.push(:reserved(skills, job.plan.overflow_after.map(s => at(job.since + s))))
  }

  if job.retry_end(worker.plan.id) is some(end) and @now < end { obstacles.push(:passed(at(end))) }
  obstacles
}

pub fn Model.line(self) -> List<Job> {
  @jobs.filter(job => job.worker is none).sorted_by(j => j.since)
}

fn Model.give(edit self, job_id: Int, worker: Worker) {
  now = @now
  edit job = @job(job_id) else panic("it's in the model")
  job.worker = worker.plan.id
  job.lapses_at = worker.plan.answer_within.map(wait => now + wait)
  job.is_excused = false
  @workers.retain(other => other.plan.id != worker.plan.id)
  @workers.push(worker)
}

pub fn Model.assign(edit self) -> Text {
  var made = List<Text>()
  loop {
    line = @line()
    job = line.first_where(job => @workers.any(worker => @suits(worker, job))) else break
    ranked = @workers.filter(worker => @suits(worker, job)).sorted_by(worker => {
      skills = Talent.all.filter(skill => worker.plan.skills.has(skill))
      met = skills.count(skill => job.plan.preferred.any(p => p.0 == skill))
      retry_end = job.retry_end(worker.plan.id)
      (retry_end is not none, retry_end else 0, skills.size, -met, @load(worker))
    })

    chosen = ranked[0]
    @give(job.plan.id, chosen)
    made.push("{job.plan.id}:{chosen.plan.id}")
  }

  made.join(" ")
}

pub fn Model.has_lapsed(self, job: Job) -> Bool { job.lapses_at is some(end) and @now >= end }

pub fn Model.lapsed_offers(self) -> List<Job> {
  @jobs.filter(job => @has_lapsed(job)).sorted_by(job => job.since)
}

pub fn Model.next_deadline(self) -> Int? {
  if @jobs.any(job => @has_lapsed(job)) { return @now }
  if @line().any(job => @workers.any(worker => @suits(worker, job))) { return @now }
  var ends = @workers.filter_map(worker => worker.rest_ends.max())
  ends += @jobs.filter_map(job => job.lapses_at)
  for job in @line() {
    for (_, wait) in job.plan.preferred { ends.push(job.since + wait) }
    if job.plan.overflow_after is some(wait) { ends.push(job.since + wait) }
    ends += job.retries.filter_map(((id, _)) => job.retry_end(id))
  }

  ends.filter(end => end > @now).min()
}

pub fn Model.carried_by(self, worker_id: Int) -> List<Text> {
  carried = @jobs.filter(job => job.worker == worker_id).sorted_by(job => job.since)
  carried.map(job => "{job.plan.id}")
}

pub fn Model.worker(self, id: Int) -> edit Worker? { @workers.first_where(w => w.plan.id == id) }
pub fn Model.job(self, id: Int) -> edit Job? { @jobs.first_where(job => job.plan.id == id) }

fn Model.carrier(self, job_id: Int) -> edit Worker {
  @worker(@reporter(job_id, none)) else panic("a job's worker is in the model")
}

pub fn Model.reporter(self, job_id: Int, named: Small?) -> Int {
  named else @job(job_id)?.worker else 0
}

// A step that the model refuses fails with the words that the room should give.
pub data Refused { words: Text }

fn Model.known_worker(self, id: Int) -> Worker {
  @worker(id) else fail Refused { words: "there is no agent {id}" }
}

fn Model.known_job(self, id: Int) -> Job {
  @job(id) else fail Refused { words: "there is no request {id}" }
}

// The job that a report is about, which has to be with the reporter.
fn Model.carried_job(self, id: Int, named: Small?) -> Job {
  job = @known_job(id)
  carrier = job.worker else fail Refused { words: "request {id} hasn't been given to an agent" }
  reporter = @reporter(id, named)
  if carrier != reporter {
    fail Refused { words: "request {id} isn't with agent {reporter}" }
  }

  job
}

fn Model.accepted_job(self, id: Int, named: Small?) -> Job {
  job = @carried_job(id, named)
  if job.lapses_at is not none { fail Refused { words: "request {id} hasn't been accepted" } }
  job
}

fn Model.answerable_job(self, id: Int, named: Small?) -> Job {
  job = @carried_job(id, named)
  if @has_lapsed(job) {
    fail Refused { words: "the offer of request {id} has lapsed" }
  }

  job
}

fn cannot_take(worker: Worker, job: Job, reason: Str? = none) -> Refused {
  words = "agent {worker.plan.id} can't take request {job.plan.id}"
  Refused { words: if reason is some(why) { "{words}: {worker.plan.id} {why}" } else { words } }
}

fn check_skills(worker: Worker, job: Job) {
  missing = Set.of(job.plan.required).keys().filter(skill => not worker.plan.skills.has(skill))
  if not missing.is_empty() {
    fail cannot_take(worker, job, "lacks {names(missing).join(" and ")}")
  }
}

// The job's worker accepts it as an offer, or declines it.
fn Model.answer(edit self, job_id: Int) {
  worker_id = @reporter(job_id, none)
  @carrier(job_id).misses = 0
  for edit job in @jobs {
    if job.worker == worker_id { job.is_excused = true }
  }
}

fn Model.transfer(edit self, job: Job, colleague: Worker) {
  if job.worker == colleague.plan.id { fail cannot_take(colleague, job) }
  check_skills(colleague, job)
  broken = @reserves_broken(colleague, job)
  if not @can_carry(colleague, job) or not broken.is_empty() {
    reasons = @obstacles(colleague, job, broken).map(obstacle => "{obstacle}")
    fail cannot_take(colleague, job, reasons.join(" and "))
  }

  @give(job.plan.id, colleague)
}

// Takes a step other than assigning, or fails if it's refused.
pub fn Model.apply(edit self, step: Step) {
  match step {
    :set_agent(plan) => {
      if edit @worker(plan.id) is some(worker) {
        worker.plan = plan
      } else {
        @workers.push(Worker { plan })
      }
    }
    :remove_agent(id) => {
      _ = @known_worker(id)
      @workers.retain(worker => worker.plan.id != id)
      for edit job in @jobs {
        if job.worker == id { job = Job { ..job, worker: none, lapses_at: none } }
      }
    }
    :set_paused(id, is_paused) => {
      edit worker = @worker(id) else fail Refused { words: "there is no agent {id}" }
      worker.is_paused = is_paused
      if not is_paused { worker.misses = 0 }
    }
    :set_reserve(skills, places) => {
      @reserves.retain(kept => kept.skills != Set.of(skills))
      @reserves.push(Kept { skills: Set.of(skills), places })
    }
    :add_request(plan, waited) => {
      if @job(plan.id) is not none {
        fail Refused { words: "request {plan.id} is already in the room" }
      }

      @jobs.push(Job { plan, since: @now - waited })
    }
    :finish(id, named) => {
      _ = @accepted_job(id, named)
      now = @now
      edit worker = @carrier(id)
      if worker.plan.rest > 0 { worker.rest_ends.push(now + worker.plan.rest) }
      @jobs.retain(job => job.plan.id != id)
    }
    :accept(id, named) => {
      offer = @answerable_job(id, named)
      if offer.lapses_at is none { return }
      check_skills(@carrier(id), offer)
      @answer(id)
      edit job = @job(id) else panic("it has a worker")
      job.lapses_at = none
    }
    :decline(id, named) => {
      _ = @answerable_job(id, named)
      @answer(id)
      now = @now
      edit job = @job(id) else panic("it has a worker")
      job.pass(now)
    }
    :transfer(id, named, colleague) => @transfer(@accepted_job(id, named), @known_worker(colleague))
    :take_back => {
      now = @now
      for offer in @lapsed_offers() {
        if not offer.is_excused { @carrier(offer.plan.id).miss() }
        edit job = @job(offer.plan.id) else panic("it has lapsed")
        job.pass(now)
      }
    }
    :cancel(id) => {
      _ = @known_job(id)
      @jobs.retain(job => job.plan.id != id)
    }
    :advance(seconds) => @now += seconds
    :set_clock_back => @now -= 1
    :assign => {}
  }
}

pub fn names(talents: [Talent]) -> List<Text> { talents.map(talent => Text(talent.name)) }
