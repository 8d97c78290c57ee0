# waitingroom
Matches waiting requests to free agents by skill.
