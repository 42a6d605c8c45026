// Finds where a history took one of several exclusive branches, and another might have done too.
import ../quests { Goal, Step }
import ./approach
import ./effort { Effort }
import ./graph { Graph }
import ./position { Position }
import ./search

// `is_certain` is false if the search gave up before it knew whether this branch meets the goal.
pub data Alternative { step: Step, is_certain: Bool }

pub data Fork {
  taken: Step,
  alternatives: List<Alternative>,

  // Branches that searches have ruled out so far. An answer only adds to the goal, so they stay
  // ruled out, and the next question needn't search for them again.
  dead_ends: Set<Step> = Set(),
}

// `steps` meet the goal after `history`. Returns none if each of them is the only way at its fork.
pub fn first_fork(
  graph: Graph,
  history: [Step],
  goal: Goal,
  steps: [Step],
  known_dead_ends: Set<Step>,
  edit effort: Effort,
) -> Fork? {
  // A branch only becomes a dead end when a search has ruled it out, and not when one gave up.
  claim if succeeds and result is some(fork) {
    every step in fork.dead_ends {
      known_dead_ends.has(step) or any search.search(_, _, tried, _) returned :impossible {
        tried.quest == goal.quest and tried.choices == goal.choices + [step]
      }
    }
  }

  // **The tester is asked** if any search for another branch finds a way, or gives up.
  claim if succeeds and result is none {
    every search.search(_, _, _, _) returned outcome { outcome is :impossible }
  }

  is_possible = possible_moves(graph, history, goal, edit effort)
  var dead_ends = known_dead_ends
  for taken in steps {
    id = graph.move_of(taken)
    rivals = graph.moves[id].rivals.filter(rival => rival != id and is_possible[rival])
    var alternatives = List<Alternative>()
    for tried, rival in rivals {
      step = graph.moves[rival].step
      if dead_ends.has(step) { continue }
      outcome = effort.share(
        rivals.size - tried,
        share => search.search(graph, history, goal.adding(step), edit share),
      )
      if outcome is :impossible {
        dead_ends.add(step)
      } else {
        alternatives.push(Alternative { step, is_certain: outcome is :found(_) })
      }
    }

    if not alternatives.is_empty() { return Fork { taken, alternatives, dead_ends } }
  }

  none
}

// Rules out, with no search for each, the moves that the history or the goal plainly excludes. That
// covers every fork that the tester has settled, so none is asked about twice.
fn possible_moves(graph: Graph, history: [Step], goal: Goal, edit effort: Effort) -> List<Bool> {
  var is_possible = List.filled(graph.moves.size, false)
  for ending in graph.gates[graph.gate_of(goal.quest)].members {
    // A search uses `set_out`, which also pays for the position and skips a blocked ending. That
    // would be just as correct here, but would change when a jump gives up.
    var ahead =
      approach.look_ahead(graph, Position(graph, history), ending, goal, edit effort) else continue

    // A survey also leaves out moves that are possible but no help, so put those back.
    for move, edit is_live in ahead.outlook.is_live {
      is_live = not ahead.position.is_blocked(move)
    }

    _ = ahead.outlook.drop_rivals_of_agenda(graph, edit effort)
    for move, is_live in ahead.outlook.is_live {
      if is_live { is_possible[move] = true }
    }
  }

  is_possible
}
