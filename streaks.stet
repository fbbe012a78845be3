// Remembers each site's latest run of failing dies, so that they can be taken back.

must not panic

// A die that failed, by its index in the wafer map, and the bin that it was counted in.
pub data Fail { index: Size, bin: Size }

// `latest` means nothing while the length is 0.
type Chain { length: Size, latest: Fail }

const no_fail = Fail { index: 0, bin: 0 }
const no_chain = Chain { length: 0, latest: no_fail }

// A die is in at most one streak, so all the sites' chains can share one table of links.
pub type Streaks {
  chains: List<Chain>,
  // For each die in a streak but its first, the fail that came before it. The other entries are
  // stale, so ending a streak needn't visit its dies.
  earlier: List<Fail>,
}

pub fn Streaks.new(site_count: Size, map_size: Size) -> Streaks {
  Streaks { chains: List.filled(site_count, no_chain), earlier: List.filled(map_size, no_fail) }
}

pub fn Streaks.length(self, site: Size) -> Size {
  proved require site < @chains.size

  @chains[site].length
}

pub fn Streaks.push(edit self, site: Size, latest: Fail) {
  proved require site < @chains.size and latest.index < @earlier.size

  @earlier[latest.index] = @chains[site].latest
  @chains[site] = Chain { length: @chains[site].length + 1, latest }
}

// Removes the latest fail from a site's streak.
pub fn Streaks.pop(edit self, site: Size) -> Fail {
  proved require site < @chains.size and @length(site) > 0

  Chain { length, latest } = @chains[site]
  @chains[site] = Chain { length: length - 1, latest: @earlier[latest.index] }
  latest
}

pub fn Streaks.end(edit self, site: Size) {
  proved require site < @chains.size

  @chains[site] = no_chain
}

pub fn Streaks.end_all(edit self) { @chains.fill(no_chain) }
