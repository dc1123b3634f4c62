// From runs of equal entries to the regions that a listing gives.

part of pagetable

// Goes through a whole listing, as a caller would. Only its claims and a test use it.
fn PageTable.listing(self, virtual: Virtual, size: u64) -> List<Region> fails Refusal {
  // It shows every mapped byte of the range.
  claim if succeeds {
    every at: Virtual {
      if is_within(at, virtual, size) and @target_of(at) is not none {
        any region in result { region.holds(at) }
      }
    }
  }

  // It shows nothing else, and what it shows is true.
  claim if succeeds {
    every region in result { @has_region(region, virtual, size) }
  }

  // No byte is shown twice, and no two regions could be one.
  claim if succeeds {
    every j in 0..result.size {
      every i in 0..j { result[i].is_apart_before(result[j]) }
    }
  }

  var regions = @regions(virtual, size), listed = List<Region>()
  loop {
    invariant every at: Virtual {
      regions.has_left(at)
        == (is_within(at, virtual, size)
          and (listed.size == 0 or u64(at) >= listed[listed.size - 1].end()))
    }

    invariant every at: Virtual {
      if is_within(at, virtual, size) and @target_of(at) is not none {
        regions.has_left(at) or any region in listed { region.holds(at) }
      }
    }

    invariant every region in listed {
      every at: Virtual {
        if u64(at) == region.end() and regions.has_left(at) {
          @target_of(at) != region.target_of(at)
        }
      }
    }

    spec before = regions
    region = regions.next() else return listed
    prove region.holds(region.virtual) and before.has_left(region.virtual)
    listed.push(region)
  }
}

// The region is within a range, and each of its addresses leads where it says.
spec fn PageTable.has_region(self, region: Region, virtual: Virtual, size: u64) -> Bool {
  region.size > 0 and every at: Virtual {
    if region.holds(at) {
      is_within(at, virtual, size) and @target_of(at) == region.target_of(at)
    }
  }
}

// It ends before the other starts, and the other doesn't just carry it on.
spec fn Region.is_apart_before(self, other: Region) -> Bool {
  @end() < u64(other.virtual)
    or (@end() == u64(other.virtual)
      and @target_of(other.virtual) != other.target_of(other.virtual))
}

// The first `count` pages from `first` have this leaf, and holes come before them. They go on until
// the listing, the run or physical memory ends.
proof fn Regions.region_is_first(self, region: Region, first: PageNumber, count: Int, leaf: Entry) {
  spec layout = @table.tree.layout
  spec end = first + count

  require @start <= first < end <= @end, leaf.is_normal(), not leaf.is_empty()
  require region.virtual == address_of(first), region.size == count * 4096
  require region.physical == leaf.physical_of(region.virtual),
    region.permissions == leaf.permissions()
  require every page in @start..first { layout.at(page).is_empty() }
  require every page in first..end { layout.at(page) == leaf }
  require u64(region.physical) + region.size <= 1 << 52
  require end == @end or layout.at(end) != leaf or u64(region.physical) + region.size == 1 << 52

  claim @starts_with(region)
  claim every at: Virtual {
    if @has_left(at) { (page_at(at) >= end) == (u64(at) >= region.end()) }
  }

  prove every at: Virtual {
    if region.holds(at) {
      @has_left(at) and @table.target_of(at) == region.target_of(at)
    }
  } by {
    entry.offset_is_kept(leaf, region.virtual, at)
  }

  prove every at: Virtual {
    if u64(at) == region.end() and @has_left(at) { @table.target_of(at) != region.target_of(at) }
  } by {
    @table.tree.page_is_normal(page_at(at), 3)
    if @table.target_of(at) == region.target_of(at) {
      entry.same_target_is_same_leaf(layout.at(end), leaf, at)
    }
  }
}
