// What questions.tests and rebuilds.tests share: a planner, and all that a player could do instead.
import random { Rng }
import ./futures { Futures }
import ./planner { Planner }
import ./quests { Goal }
import ./reply { Refusal }
import ./sheets { Sheet }
import ./stories { Story }

const ample_effort = 100_000_000

// One character in today's story. `starts` has the futures from each place that a plan may start
// at, earliest first. A jump has one, and a rebuild has each legal beginning of the history.
pub data Trial {
  story: Story,
  planner: Planner,
  before: Sheet,
  starts: List<Futures>,
  may_give_up: Bool,
}

// The first has so much effort that no search may give up, and the second has little.
pub fn with_much_and_little_effort(
  edit rng: Rng,
  story: Story,
  before: Sheet,
  starts: [Futures],
) -> List<Trial> {
  book = story.book()
  [ample_effort, 1 + rng.below(150 * book.terms.size)].map(effort => {
    planner = Planner(book, effort)
    Trial { story, planner, before, starts, may_give_up: effort < ample_effort }
  })
}

// Every history that a plan could end with.
pub fn Trial.futures(self) -> read Futures { @starts[0] }

// The planner may only say that it's impossible if `goal` is.
pub fn Trial.check_refusal(self, goal: Goal, refusal: Refusal) {
  if @may_give_up and refusal.code == :gave_up { return }
  expect refusal.code == :impossible and not @futures().can_reach(goal)
}
