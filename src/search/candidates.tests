import json
import random
import ../drawing
import ../futures { Futures }
import ../quests { Step }
import ../stories { Story }

// A whole search seldom shows a wrong shortcut, since it usually finds some other way. So this
// tries the shortcuts at every position that a player can get to on the way to `target`.
fn check_shortcuts(story: Story, futures: Futures, target: Step) {
  graph = Graph(story.book())
  ending = graph.move_of(target)
  finish = graph.moves[ending].conditions
  prospects = futures.prospects(target)
  var verdicts = Map<List<u64>, Bool>(), effort = Effort(1_000_000_000)
  for prospect in prospects {
    var position = Position(graph, prospect.history)
    if position.is_blocked(ending) or prospect.is_ready { continue }
    position.reserve(graph, ending)
    surveyed = outlook.survey(graph, position, finish, edit effort) else {
      expect not prospect.can_reach
      continue
    }

    // The search only explores the first position with each description.
    description = Guide(graph, position, finish, surveyed).describe(graph, position, finish)
    expect verdicts.get_or_insert(description, prospect.can_reach) == prospect.can_reach

    // From the start, every way to the target opens every gate on the agenda.
    if not prospect.history.is_empty() { continue }
    for end in prospects.filter(each => each.is_ready) {
      arrived = Position(graph, end.history)
      expect surveyed.agenda.all(gate => arrived.is_open(gate))
    }
  }
}

test "no position that can reach the quest is ruled out, or taken for one that can't" (seed: u32) {
  var rng = random.new(seed)
  stories = [
    drawing.short_story(edit rng),
    drawing.crowded_story(edit rng),
    drawing.long_story(edit rng, 10).story,
  ]

  for story in stories {
    futures = Futures.after(story, [], 2_000) else continue
    for target in futures.steps.last_items(4) { check_shortcuts(story, futures, target) }
  }
}

// Drawn stories seldom have this. The same thefts are live after either option, but only one option
// makes a theft necessary.
test "positions that only differ in a prerequisite are told apart" {
  story = json.decode_strict<Story>(`
    {"quests": [
    {"id": "side", "options": [{"id": "ally"}, {"id": "foe"}]},
    {"id": "mine", "options": [], "gives": {"gem": 1}},
    {"id": "rob", "options": [], "gives": {"gem": 1}, "reputation": {"court": -1}},
    {"id": "loot", "options": [], "gives": {"gem": 1}, "reputation": {"court": -1}},
    {"id": "end", "options": [], "after_any": ["side:ally", "rob", "loot"], "holds": {"gem": 1},
     "min_reputation": {"court": 0}}
    ]}
    `)
  futures = Futures.after(story, [], 2_000) else panic("it's a short story")
  check_shortcuts(story, futures, Step { quest: "end" })
}
