import ./samples { cousins, opening }
import ./verdict

test "branches turn to follow the order, but sisters stay together" {
  expect true_tree(cousins(), ["Bea", "Dot", "Cat", "Ann"]).leaves == ["Bea", "Dot", "Cat", "Ann"]
  expect true_tree(cousins(), ["Ann", "Bea", "Cat", "Dot"]).leaves == ["Ann", "Cat", "Bea", "Dot"]
}

test "the true tree has every species, and only correct families" (seed: Int) {
  population = opening(seed).population
  order = population.specimens().map(specimen => specimen.name)
  truth = true_tree(population, order)
  expect truth.leaves.sorted() == order and truth.forks.size == order.size - 1
  expect truth.forks.all(fork => verdict.judge(fork, population.living, []) is :correct(_))
}
