// Sets a character up to head for one ending, which is one option of the goal's quest.
import ../quests { Goal, Mark, Step }
import ./effort { Effort }
import ./graph { Conditions, Graph, MoveId }
import ./outlook { Outlook }
import ./position { Position }

// `position` has the ending reserved, and the goal's old steps protected.
pub data Approach { position: Position, finish: Conditions, outlook: Outlook }

// Pays for replaying the history, which has to be legal. Returns none if there's plainly no way.
pub fn set_out(
  graph: Graph,
  history: [Step],
  ending: MoveId,
  goal: Goal,
  edit effort: Effort,
) -> Approach? {
  claim if succeeds { Effort.spend never failed }

  effort.spend(graph.size)
  position = Position(graph, history)
  if position.is_blocked(ending) { return none }
  look_ahead(graph, position, ending, goal, edit effort)
}

// Pays only for the survey, and doesn't ask whether the ending is blocked. Returns none if the
// survey sees no way.
pub fn look_ahead(
  graph: Graph,
  take position: Position,
  ending: MoveId,
  goal: Goal,
  edit effort: Effort,
) -> Approach? {
  claim if succeeds { Effort.spend never failed }

  position.reserve(graph, ending, goal.protected.value)
  finish = finish_for(graph, ending, goal.choices)
  surveyed = try outlook.survey(graph, position, finish, edit effort)
  Approach { position, finish, outlook: surveyed }
}

pub fn finish_for(graph: Graph, ending: MoveId, choices: [Mark]) -> Conditions {
  var finish = graph.moves[ending].conditions
  finish.gates.append(choices.map(choice => graph.gate_of(choice)))
  finish
}
