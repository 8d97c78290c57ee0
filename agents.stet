// What an agent can do, and what it's doing.

part of waitingroom

// The capacity is how many requests the agent can carry at once.
pub data Agent { id: Text, skills: Set<Skill>, capacity: Size = 1 }

// An agent in a room.
pub type Seat {
  pub readonly agent: Agent,
  pub readonly load: Size = 0,  // How many requests it's carrying.
  last_turn: Int,               // When it joined, or was last given a request.
}

// How many more requests the agent can take. Its capacity may have been lowered below its load.
fn Seat.free_places(self) -> Size { max(@agent.capacity - @load, 0) }
