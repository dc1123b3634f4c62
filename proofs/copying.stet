// From the pages and entries of a copy to the addresses that callers see.

part of pagetable

// What a search of a copy's pages says of its addresses.
proof fn PageTable.copy_search_is_known(
  self,
  request: CopyRequest,
  range: Pages,
  found: PageNumber?,
) {
  require request.is_valid(),
    range.first == page_at(request.to),
    range.size() * 4096 == request.size
  require @tree.layout.has_first(range, true, found)

  claim if found is some(page) {
    @may_refuse_copy(request, self, :already_mapped(address_of(page)))
  } else {
    @accepts_copy(request)
  }
}

proof fn PageTable.copy_was_done(
  self,
  request: CopyRequest,
  source: PageTable,
  before: PageTable,
  transfer: Transfer,
) {
  require before.accepts_copy(request), request.transfer() == transfer, @tree.follows(before.tree)
  require @tree.layout == before.tree.layout.with_copy(source.tree.layout, transfer)

  claim @has_copied(request, source, before)
  claim @is_same_outside_range(request.to, request.size, before)

  prove every at: Virtual {
    if request.holds(at) {
      @target_of(at) == source.target_of(request.original_of(at))?.limited_to(request.limit)
    }
  } by {
    original = request.original_of(at)
    request.pages_are_known(transfer, at)
    leaf_is_copied(transfer, source.tree.layout.at(page_at(original)), at, original)
  }
}

// An address and its original are in pages that the transfer pairs, and equally far into its
// ranges.
proof fn CopyRequest.pages_are_known(self, transfer: Transfer, at: Virtual) {
  require @is_valid(), @transfer() == transfer, @holds(at)

  spec original = @original_of(at)
  claim u64(original) - u64(@from) == u64(at) - u64(@to)
  claim address_of(transfer.origin) == @from and address_of(transfer.range.first) == @to
  claim is_in_a_half(at, 0) and is_in_a_half(original, 0) and transfer.range.has(page_at(at))
  claim page_at(original) == page_at(at) - transfer.range.first + transfer.origin
}

proof fn leaf_is_copied(transfer: Transfer, leaf: Entry, at: Virtual, original: Virtual) {
  require u64(original) - u64(address_of(transfer.origin))
    == u64(at) - u64(address_of(transfer.range.first))

  spec copied = transfer.applied_to(leaf)
  claim copied.is_empty() == leaf.is_empty()
  claim leaf.is_empty()
    or target_by(copied, at) == target_by(leaf, original).limited_to(transfer.limit)

  if not leaf.is_empty() {
    limited = leaf.limited_to(transfer.limit)
    (from, to) = (address_of(transfer.origin), address_of(transfer.range.first))
    entry.moved_leaf_keeps_step(limited, from, to, at, original)
    prove limited.physical_of(original) == leaf.physical_of(original)
  }
}
