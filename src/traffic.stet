// One customer's traffic in one period, gathered from its stored trees.
import error
import ./period { Period }
import ./region { Region }
import ./tree { Bounds, Reading, Tree, traffic }

// A period may begin or end partway through a stored tree's time. Any amount of that tree's traffic
// may be in the period, so it's kept apart, in `partial`, and counts only toward upper bounds.
pub type Traffic {
  pub readonly period: Period,
  pub readonly whole: Tree,
  pub readonly partial: Tree,
  // The period, widened just enough to cut through no stored tree.
  pub readonly uncut_period: Period,
}

// This is finer than a stored tree's, so that gathering adds little error.
const gathered_resolution = 4_000

// Folding sorts the nodes, so it waits for a batch of them.
const max_unfolded_nodes = 50_000

pub fn Traffic.new(period: Period) -> Traffic {
  Traffic { period, whole: Tree.empty(), partial: Tree.empty(), uncut_period: period }
}

// Adds a stored tree whose time, `stored_for`, overlaps the period.
pub fn Traffic.add(edit self, stored_for: Period, stored: Tree) {
  if stored.total > Int.max_value() - @whole.total - @partial.total {
    fail error.new(422, "That period has too many bytes to add up.", code: "too_many_bytes")
  }

  edit gathered = if @period.contains(stored_for) { @whole } else { @partial }
  gather(edit gathered, stored)
  @uncut_period = @uncut_period.spanning(stored_for)
}

fn gather(edit gathered: Tree, stored: Tree) {
  claim every before: List<Reading>, added: List<Reading> {
    if (old gathered).summarizes(before) and stored.summarizes(added) {
      gathered.summarizes(before + added)
    }
  }

  gathered.merge(stored)
  if gathered.nodes.size > max_unfolded_nodes { gathered.fold(gathered_resolution) }
}

pub fn Traffic.total(self) -> Bounds {
  Bounds { at_least: @whole.total, at_most: @whole.total + @partial.total }
}

// The least and the most that a region may have had, whichever of the partial trees' readings were
// in the period.
pub fn Traffic.bounds(self, region: Region) -> Bounds {
  claim every inside: List<Reading>, edge_inside: List<Reading>, edge_outside: List<Reading> {
    if @whole.summarizes(inside) and @partial.summarizes(edge_inside + edge_outside) {
      result.at_least <= traffic(inside, region) + traffic(edge_inside, region) <= result.at_most
    }
  }

  whole = @whole.bounds(region)
  Bounds { at_least: whole.at_least, at_most: whole.at_most + @partial.bounds(region).at_most }
}
