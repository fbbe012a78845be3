must not panic

// How many dies passed and failed.
pub data Tally { passed: Size, failed: Size }

pub const empty = Tally { passed: 0, failed: 0 }

pub spec fn Tally.dies(self) -> Int { @passed + @failed }
