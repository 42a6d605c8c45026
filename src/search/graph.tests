import random
import ../losses
import ../samples

test "a step's displacers are the moves that a preview would say swap it" (seed: u32) {
  var rng = random.new(seed)
  (book, former) = (samples.random_book(edit rng), samples.random_book(edit rng))
  graph = Graph(book)
  for step in book.terms.keys() + former.terms.keys() {
    expect graph.displacers_of(step).map(move => graph.moves[move].step)
      == book.terms.keys().filter(other => losses.swapped(book, [step], [other]) == [step])
  }
}
