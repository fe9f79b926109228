// One customer's traffic in one period, less any excluded blocks, gathered from its stored trees.
import error
import ./exclusions { Exclusions, no_exclusions }
import ./period { Period }
import ./posted { Scope, bytes_in }
import ./region { Region }
import ./tree { Bounds, Reading, Tree }

// `sure` has the bytes that surely count. `unsure` has those that may not, and so count only toward
// upper bounds. They're from a stored tree whose time the period cuts through, or from a node
// that's around an excluded block.
pub type Traffic {
  pub readonly period: Period,
  pub readonly excluded: Exclusions,
  pub readonly sure: Tree,
  pub readonly unsure: Tree,
  // The period, widened just enough to cut through no stored tree.
  pub readonly uncut_period: Period,
}

// This is finer than a stored tree's, so that gathering adds little error.
const gathered_resolution = 4_000

// Folding sorts the nodes, so it waits for a batch of them.
const max_unfolded_nodes = 50_000

pub fn Traffic.new(period: Period, excluded: Exclusions = no_exclusions) -> Traffic {
  claim result.period == period and result.excluded == excluded and result.allows([])
  claim every scope: Scope { result.least(scope) == 0 and result.most(scope) == 0 }

  Traffic { period, excluded, sure: Tree.empty(), unsure: Tree.empty(), uncut_period: period }
}

// Adds a stored tree whose time, `stored_for`, overlaps the period.
pub fn Traffic.add(edit self, stored_for: Period, stored: Tree) {
  spec excluded = old @excluded
  claim fails
    == ((old self).most(:everything) + stored.most(:everything, excluded) > Int.max_value())
  claim @period == old @period and @excluded == excluded

  // A tree counts toward lower bounds only if all of its time is in the period.
  spec is_whole = (old @period).from <= stored_for.from and stored_for.to <= (old @period).to
  claim if succeeds {
    every scope: Scope {
      @least(scope)
          <= (old self).least(scope) + (if is_whole { stored.least(scope, excluded) } else { 0 })
        and @most(scope) >= (old self).most(scope) + stored.most(scope, excluded)
    }
  }

  claim if succeeds {
    @least(:everything)
        == (old self).least(:everything)
          + (if is_whole { stored.least(:everything, excluded) } else { 0 })
      and @most(:everything) == (old self).most(:everything) + stored.most(:everything, excluded)
  }

  // Copying each tree would make a long report about 5% slower.
  if @excluded.blocks.is_empty() { return @add_remainder(stored_for, stored, Tree.empty()) }

  // This comes before any folding, which would mix excluded bytes with the rest.
  rest = stored.without(@excluded)
  @add_remainder(stored_for, rest.sure, rest.unsure)
}

fn Traffic.add_remainder(edit self, stored_for: Period, sure: Tree, unsure: Tree) {
  if sure.total + unsure.total > Int.max_value() - @sure.total - @unsure.total {
    fail too_many_bytes()
  }

  edit gathered = if @period.contains(stored_for) { @sure } else { @unsure }
  gather(edit gathered, sure)
  gather(edit @unsure, unsure)
  @uncut_period = @uncut_period.spanning(stored_for)
}

pub fn too_many_bytes() -> error.Error {
  error.new(422, "That period has too many bytes to add up.", code: "too_many_bytes")
}

fn gather(edit gathered: Tree, stored: Tree) {
  claim gathered.covers(old gathered, stored)

  gathered.merge(stored)
  if gathered.nodes.size > max_unfolded_nodes { gathered.fold(gathered_resolution) }
}

pub spec fn Traffic.least(self, scope: Scope) -> Int { @sure.least(scope, no_exclusions) }

pub spec fn Traffic.most(self, scope: Scope) -> Int {
  @sure.most(scope, no_exclusions) + @unsure.most(scope, no_exclusions)
}

pub fn Traffic.total(self) -> Bounds {
  claim result.at_least == @least(:everything) and result.at_most == @most(:everything)

  Bounds { at_least: @sure.total, at_most: @sure.total + @unsure.total }
}

// Whether the bounds hold of these readings, for every region.
pub spec fn Traffic.allows(self, readings: [Reading]) -> Bool {
  every region: Region {
    @least(:within(region)) <= bytes_in(readings, region) <= @most(:within(region))
  }
}

pub spec fn Traffic.allows_total(self, readings: [Reading]) -> Bool {
  @least(:everything) <= readings.sum(reading => reading.bytes) <= @most(:everything)
}

// Makes the trees small, once all are added, since a report reads them for each block that it
// lists.
pub fn Traffic.compact(edit self) {
  claim @total() == (old self).total() and @period == old @period
  claim every scope: Scope {
    @least(scope) <= (old self).least(scope) and @most(scope) >= (old self).most(scope)
  }

  @sure.fold(gathered_resolution)
  @unsure.fold(gathered_resolution)
}

pub fn Traffic.bounds(self, region: Region) -> Bounds {
  claim every readings: List<Reading> {
    if @allows(readings) {
      result.at_least <= bytes_in(readings, region) <= result.at_most
    }
  }

  sure = @sure.bounds(region)
  Bounds { at_least: sure.at_least, at_most: sure.at_most + @unsure.bounds(region).at_most }
}

// How many more bytes a region had in the later period than in the earlier.
pub fn growth(earlier: Traffic, later: Traffic, region: Region) -> Bounds {
  claim every before: List<Reading>, after: List<Reading> {
    if earlier.allows(before) and later.allows(after) {
      result.at_least <= bytes_in(after, region) - bytes_in(before, region) <= result.at_most
    }
  }

  (was, now) = (earlier.bounds(region), later.bounds(region))
  Bounds { at_least: now.at_least - was.at_most, at_most: now.at_most - was.at_least }
}
