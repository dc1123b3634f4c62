// What a copy does to one entry, and where each page's original is.

import ./address { Permissions }
import ./entry { Entry }
import ./pages { PageNumber, Pages, address_of, page_count }

// A copy into `range`, of as many pages of its source from `origin` on.
pub data Transfer { range: Pages, origin: PageNumber, limit: Permissions }
  where origin + range.last - range.first < page_count

// The source's page for a page of the range.
pub fn Transfer.original_of(self, page: PageNumber) -> PageNumber {
  require @range.first <= page <= @range.last

  page - @range.first + @origin
}

// Returns the entry that a page gets from its original's.
pub fn Transfer.applied_to(self, original: Entry) -> Entry {
  original.limited_to(@limit).moved(address_of(@origin), address_of(@range.first))
}
