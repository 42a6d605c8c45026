// Everything that a player can go on to do in a story, listed once, so that a test can ask about
// many goals. It tries every legal step, by the rules in stories.tests.
import ./quests { Goal, Mark, Step }
import ./stories { Player, Story, Way }

// The numbers have a bit for each of the story's ways. `history` is one order that gets there.
data Future { done: u64, playable: u64, history: List<Step> }

pub type Futures { pub readonly steps: List<Step>, ways: List<Way>, all: List<Future> = [] }

// Returns none if the story has over 64 ways, or there are over `limit` futures.
pub fn Futures.after(story: Story, history: [Step], limit: Int) -> Futures? {
  ways = story.ways()
  if ways.size > 64 { return none }
  var futures = Futures { steps: ways.map(way => way.step()), ways }
  var first = Player {}, start = u64(0)
  for step in history {
    at = futures.place_of(step)
    first.play(futures.ways[at])
    start |= bit(at)
  }

  var waiting: List<(Player, u64, List<Step>)> = [(first, start, history)], seen = Set<u64>()
  while waiting.pop() is some((player, done, played)) {
    var playable = u64(0)
    for at, way in futures.ways {
      if not player.may_play(way) { continue }
      playable |= bit(at)
      if not seen.add(done | bit(at)) { continue }
      var next = copy player
      next.play(way)
      waiting.push((next, done | bit(at), played + [futures.steps[at]]))
    }

    futures.all.push(Future { done, playable, history: played })
    if seen.size > limit { return none }
  }

  futures
}

pub fn Futures.can_reach(self, goal: Goal) -> Bool {
  quest = @bits_of(goal.quest)
  choices = goal.choices.map(choice => @bits_of(choice))
  @all.any(future => future.meets(quest, choices))
}

fn Future.meets(self, quest: u64, choices: [u64]) -> Bool {
  (@playable & quest) != 0 and choices.all(choice => (@done & choice) != 0)
}

// Every history that meets the goal, in one of its orders.
pub fn Futures.ways_to(self, goal: Goal) -> List<List<Step>> {
  quest = @bits_of(goal.quest)
  choices = goal.choices.map(choice => @bits_of(choice))
  @all.filter(future => future.meets(quest, choices)).map(future => future.history)
}

pub data Prospect { history: List<Step>, is_ready: Bool, can_reach: Bool }

// For each future, whether `step` can be played there, and whether it can there or later.
pub fn Futures.prospects(self, step: Step) -> List<Prospect> {
  wanted = bit(@place_of(step))
  var hopeful = Set<u64>(), prospects = List<Prospect>()
  for future in @all.sorted_by(each => -each.history.size) {
    is_ready = (future.playable & wanted) != 0
    var can_reach = is_ready
    for at in 0..@steps.size {
      if (future.playable & bit(at)) != 0 and hopeful.has(future.done | bit(at)) {
        can_reach = true
      }
    }

    if can_reach { hopeful.add(future.done) }
    prospects.push(Prospect { history: future.history, is_ready, can_reach })
  }

  prospects
}

// The steps that can't be in a history with `taken`, and that the goal can be reached with.
pub fn Futures.other_branches(self, goal: Goal, taken: Step) -> List<Step> {
  way = @ways[@place_of(taken)]
  rivals = @ways.filter(other => {
    other.name != way.name
      and (other.quest == way.quest or excludes(way, other) or excludes(other, way))
  })

  rivals.map(rival => rival.step()).filter(step => {
    @can_reach(Goal { quest: goal.quest, choices: goal.choices + [step] })
  })
}

fn excludes(way: Way, other: Way) -> Bool {
  way.fields.any(fields => fields.excludes.has(other.quest) or fields.excludes.has(other.name))
}

fn Futures.place_of(self, step: Step) -> Size {
  @steps.find(step) else panic("the step is from this story")
}

fn Futures.bits_of(self, mark: Mark) -> u64 {
  var bits = u64(0)
  for at, step in @steps {
    if mark == step or mark == Mark { quest: step.quest } { bits |= bit(at) }
  }

  bits
}

fn bit(at: Size) -> u64 { u64(1) << at }
