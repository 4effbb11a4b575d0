import ./categories { Category }
import ./money { Cost }
import ./terms { Loss }

// One thing that's new, with no name.
pub fn loss(category: Category, cost: Cost) -> Loss { Loss { name: "", category, cost } }
