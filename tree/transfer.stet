// What a copy does to one entry, and where each page's original is.

import ./address { Permissions }
import ./entry { Entry }
import ./pages { PageNumber, Pages, address_of, page_count }

// A copy into `range`, of as many pages of its source from `origin` on.
pub data Transfer { range: Pages, origin: PageNumber, limit: Permissions }
  where origin + range.last - range.first < page_count

// The source's page for a page of the range.
pub fn Transfer.original_of(self, page: PageNumber) -> PageNumber {
  require @range.first <= page <= @range.last

  page - @range.first + @origin
}

// Returns the entry that a page gets from its original's.
pub fn Transfer.applied_to(self, original: Entry) -> Entry {
  claim if original.is_normal() { result.is_normal() }

  original.limited_to(@limit).moved(address_of(@origin), address_of(@range.first))
}

// Two pages get the same entry exactly when their originals are alike under the limit.
pub proof fn Transfer.keeps_runs(self, original: Entry, limited: Entry) {
  require original.is_normal(), limited.is_normal(), limited.limited_to(@limit) == limited

  claim (@applied_to(original) == @applied_to(limited)) == (original.limited_to(@limit) == limited)
}
