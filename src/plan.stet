// Chooses how each of a block's fields is coded, from the trials of every field with every parent.
import ./field { Trial }
import ./tree { Tree }

// These are laid out as a `tree.Costs` is.
pub type Trials = List<List<Trial>>

pub type Plan {
  pub readonly trials: Trials,
  pub readonly tree: Tree,
  pub readonly chosen: List<Trial>,  // each field's trial with its parent, or with none
}

pub fn Plan.cheapest(take trials: Trials) -> Plan {
  chosen_tree = tree.choose(trials.map(row => row.map(trial => trial.size)))
  chosen =
    List.filled_by(trials.size, field => trials[field][chosen_tree.parents[field] else field])
  Plan { trials, tree: chosen_tree, chosen }
}

// Returns the bytes that the fields' streams take in all.
pub fn Plan.size(self) -> Int { @chosen.sum(trial => trial.size) }

pub fn Plan.draws_on_base(self) -> Bool { @chosen.any(trial => trial.draws_on_base) }
