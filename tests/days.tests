// Draws days of steps, on which a Room has to agree with the model.
import random
import ./comparing { expect_agreement }
import ./model { AgentPlan, Positive, RequestPlan, Small, Step, Talent }

fn draw_talent(edit rng: random.Rng) -> Talent { Talent.all[rng.below(3)] }

fn draw_talents(edit rng: random.Rng, most: Int) -> List<Talent> {
  List.filled_by(rng.below(most + 1), _ => draw_talent(edit rng))
}

fn draw_step(edit rng: random.Rng) -> Step {
  small = rng.below(4)
  id = rng.below(8)
  match rng.below(22) {
    0 | 1 => {
      skills = draw_talents(edit rng, 4)
      :set_agent(AgentPlan { id: small, skills, capacity: rng.below(4), rest: rng.below(4) })
    }
    2 => if rng.below(4) == 0 {
      :remove_agent(small)
    } else {
      :set_paused(small, rng.below(3) == 0)
    }
    3 => :set_reserve([draw_talent(edit rng)] + draw_talents(edit rng, 2), small)
    4..=8 => {
      plan = RequestPlan {
        id,
        required: draw_talents(edit rng, 1),
        preferred: draw_talents(edit rng, 2).map(skill => (skill, rng.below(4))),
        overflow_after: if small == 0 { none } else { rng.below(4) },
      }

      :add_request(plan, if rng.below(4) == 0 { rng.below(4) } else { 0 })
    }
    9..=12 => :finish(id, none)
    13 | 14 => :finish(id, small)
    15 => :cancel(id)
    16 | 17 => if small == 0 { :set_clock_back } else { :advance(1) }
    else => :assign
  }
}

// Most agents have an answer time on such a day, and many of its steps are about offers.
fn draw_step_with_offers(edit rng: random.Rng) -> Step {
  id = rng.below(8)
  named: Small? = if rng.below(4) == 0 { rng.below(4) } else { none }
  match rng.below(12) {
    0 | 1 => :accept(id, named)
    2 => :decline(id, named)
    3 => :take_back
    4 => :advance(1)
    else => match draw_step(edit rng) {
      :set_agent(plan) => {
        answer_within = draw_positive(edit rng)
        :set_agent(AgentPlan { ..plan, answer_within, miss_limit: draw_positive(edit rng) })
      }
      :add_request(plan, waited) =>
        :add_request(RequestPlan { ..plan, retry_after: rng.below(4) }, waited)
      step => step
    }
  }
}

// Agents have many skills on such a day, so that reserves often cover both ends of a transfer.
fn draw_step_with_transfers(edit rng: random.Rng) -> Step {
  if rng.below(3) == 0 {
    named: Small? = if rng.below(8) == 0 { rng.below(4) } else { none }
    return :transfer(rng.below(8), named, rng.below(4))
  }

  match if rng.below(2) == 0 { draw_step(edit rng) } else { draw_step_with_offers(edit rng) } {
    :set_agent(plan) =>
      :set_agent(AgentPlan { ..plan, skills: plan.skills + draw_talents(edit rng, 3) })
    step => step
  }
}

fn draw_positive(edit rng: random.Rng) -> Positive? { Positive.of(rng.below(4)) }

test "a room agrees with the model" (steps: List<Step>) { expect_agreement(steps) }

// Generated lists of steps are short, and seldom fill a room.
test "a room agrees with the model over a long, busy day" (seed: u64) {
  var rng = random.new(seed)
  expect_agreement(List.filled_by(300, _ => draw_step(edit rng)))
}

test "a room agrees with the model over a long day of offers" (seed: u64) {
  var rng = random.new(seed)
  expect_agreement(List.filled_by(400, _ => draw_step_with_offers(edit rng)))
}

test "a room agrees with the model over a long day of transfers" (seed: u64) {
  var rng = random.new(seed)
  expect_agreement(List.filled_by(400, _ => draw_step_with_transfers(edit rng)))
}
