// Remembers each site's latest run of failing dies, so that they can be taken back.

must not panic

// A die that failed, by its index in the wafer map, and the bin that it was counted in.
pub data Fail { index: Size, bin: Size }

// `latest` means nothing while the length is 0. `dies` is the whole streak, from its first die.
type Chain {
  length: Size = 0,
  latest: Fail = no_fail,
  dies: ProofOnly<List<Fail>> = proof_only([]),
}

// A `ProofOnly` field has no `==`, and without this a counter would have none either.
Chain is Equal {
  fn equals(self, other: Chain) -> Bool { @length == other.length and @latest == other.latest }
}

const no_fail = Fail { index: 0, bin: 0 }

// A die is in at most one streak, so all the sites' chains can share one table of links.
pub type Streaks {
  chains: List<Chain>,
  // For each die in a streak but its first, the fail that came before it. The other entries are
  // stale, so ending a streak needn't visit its dies.
  earlier: List<Fail>,
}
  // Following the links from a chain's latest fail gives its streak.
  claim every chain in @chains {
    chain.length == chain.dies.size
      and (chain.length == 0 or chain.latest == chain.dies[chain.length - 1])
  }
  claim every chain in @chains, failed in chain.dies { failed.index < @earlier.size }
  claim every chain in @chains, i in 1..chain.dies.size {
    @earlier.get(chain.dies[i].index) == chain.dies[i - 1]
  }
  // No die is in two streaks, or twice in one.
  claim every a in 0..@chains.size, b in 0..@chains.size {
    every i in 0..@chains[a].dies.size, j in 0..@chains[b].dies.size {
      if @chains[a].dies[i].index == @chains[b].dies[j].index { a == b and i == j }
    }
  }

pub spec fn Streaks.site_count(self) -> Int { @chains.size }
pub spec fn Streaks.map_size(self) -> Int { @earlier.size }

// A site's streak, from its first die.
pub spec fn Streaks.of(self, site: Int) -> [Fail] {
  if 0 <= site < @chains.size { @chains[site].dies } else { [] }
}

// How many dies of all the streaks are in a bin.
pub spec fn Streaks.count_in_bin(self, bin: Int) -> Int {
  @chains.sum(chain => chain.dies.count(failed => failed.bin == bin))
}

pub fn Streaks.new(site_count: Size, map_size: Size) -> Streaks {
  Streaks { chains: List.filled(site_count, Chain {}), earlier: List.filled(map_size, no_fail) }
}

pub fn Streaks.length(self, site: Size) -> Size {
  proved require site < @chains.size

  @chains[site].length
}

pub fn Streaks.push(edit self, site: Size, latest: Fail) {
  proved require site < @chains.size and latest.index < @earlier.size
  proved require @length(site) < Size.largest()
  proved require every other in 0..@chains.size, failed in @of(other) {
    failed.index != latest.index
  }

  claim @of(site) == (old self).of(site) + [latest]
  claim every other: Int { other == site or @of(other) == (old self).of(other) }
  claim every bin: Int {
    @count_in_bin(bin) == (old self).count_in_bin(bin) + Int(bin == latest.bin)
  }

  @earlier[latest.index] = @chains[site].latest
  edit chain = @chains[site]
  chain = Chain { length: chain.length + 1, latest, dies: proof_only(chain.dies + [latest]) }
}

// Removes the latest fail from a site's streak.
pub fn Streaks.pop(edit self, site: Size) -> Fail {
  proved require site < @chains.size and @length(site) > 0

  claim @of(site) + [result] == (old self).of(site)
  claim every other: Int { other == site or @of(other) == (old self).of(other) }
  claim every bin: Int {
    @count_in_bin(bin) == (old self).count_in_bin(bin) - Int(bin == result.bin)
  }

  Chain { length, latest, dies } = @chains[site]
  @chains[site] = Chain {
    length: length - 1,
    latest: @earlier[latest.index],
    dies: proof_only(dies[..length - 1]),
  }

  latest
}

pub fn Streaks.end(edit self, site: Size) {
  proved require site < @chains.size

  claim @of(site) == []
  claim every other: Int { other == site or @of(other) == (old self).of(other) }
  claim every bin: Int { @count_in_bin(bin) <= (old self).count_in_bin(bin) }

  // This runs for every passing die, so it leaves `latest` alone.
  @chains[site].length = 0
  @chains[site].dies = proof_only([])
}

pub fn Streaks.end_all(edit self) { @chains.fill(Chain {}) }
