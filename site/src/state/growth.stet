// The bare trees come into leaf when the page opens.
import ./estate
import ./motion

// A copy has appeared if its path length is within this.
pub var grown = 0.0

task grow {
  furthest = estate.orchard.plots.map(plot => plot.path_length).max()
    else panic("an orchard has a first copy")
  await motion.over(3.5, share => @grown = share * furthest)
}
