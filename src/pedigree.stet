// Turns the true ancestry into a tree, to hang beside the classifier's.
import ./ancestry { Population, Species }
import ./classifier/tree { Fork, Tree }

// Either branch of a fork could go on top, so they're turned to follow `order`, which has the name
// of each living species. Where the classifier is right, the two trees then line up.
pub fn true_tree(population: Population, order: [Text]) -> Tree {
  subtree(population.living, 0, order)
}

// `clan` is all the living descendants of the ancestor that's at `depth` in their lineages.
fn subtree(clan: [Species], depth: Size, order: [Text]) -> Tree {
  if clan is [only] { return Tree { leaves: [only.name], forks: [] } }

  branch = heir(clan[0], depth)
  var upper = subtree(clan.filter(species => heir(species, depth) == branch), depth + 1, order)
  var lower = subtree(clan.filter(species => heir(species, depth) != branch), depth + 1, order)
  if mean_place(upper.leaves, order) > mean_place(lower.leaves, order) {
    swap(edit upper, edit lower)
  }

  fork = Fork { upper: upper.leaves, lower: lower.leaves }
  Tree { leaves: fork.members(), forks: upper.forks + lower.forks + [fork] }
}

// Returns the name that comes after the ancestor at `depth`, on the way down to this species.
fn heir(species: Species, depth: Size) -> Text {
  species.lineage.get(depth + 1)?.name else species.name
}

fn mean_place(names: [Text], order: [Text]) -> F64 {
  F64(names.sum(name => order.find(name) else panic("every name has a place"))) / F64(names.size)
}
