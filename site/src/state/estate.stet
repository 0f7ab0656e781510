// The hundred thousand copies, and where their commas are now.
import ../orchard/planting
import ../rules/commas as punctuation

// This one was picked by eye, for an orchard that's mostly silver and has all three readings.
const clerks_seed = 3

pub var orchard = planting.plant()
pub var commas = punctuation.as_copied(@orchard.lineage, clerks_seed)
