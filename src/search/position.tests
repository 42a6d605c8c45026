import random
import ../samples
import ../sheets

test "a position allows exactly the steps that the rules do, even after taking some back" (
  seed: u32,
) {
  var rng = random.new(seed)
  book = samples.random_book(edit rng)
  graph = Graph(book)
  history = samples.random_history(edit rng, book)
  var position = Position(graph, [])
  for step in history { position.play(graph, graph.move_of(step)) }

  for length in reverse 0..=history.size {
    position.rewind(graph, length)
    playthrough = sheets.replay(book, history[..length])
    for step, _ in book.terms {
      is_allowed = playthrough.obstacle_to(book, step) is none
      expect position.allows(graph, graph.move_of(step)) == is_allowed
    }
  }
}
