// A list that's cheap to copy. Copies share its pages, and a change copies only its own page.

// Pages are small, since a change may copy its page even if that isn't shared.
const page_size = 16

pub type PagedList<T: Copy + Owned> {
  pub readonly size: Size = 0,
  pages: List<Frozen<[T; page_size]>> = [],  // The last one's spare items mean nothing.
  pub readonly items: ProofOnly<List<T>> = proof_only([]),
}
  claim @items.size == @size and @pages.size == @size.ceil_div(page_size)
  claim every at, item in @items { identical(@pages[at / page_size][at % page_size], item) }

pub fn PagedList.of(item: T) -> PagedList<T> {
  claim never panics
  claim identical(result.items, [item])

  PagedList { size: 1, pages: [Frozen.of([item; page_size])], items: proof_only([item]) }
}

pub inline fn PagedList.get(self, at: Size) -> T {
  proved require at < @size
  claim never panics
  claim identical(result, @items[at])

  @pages[at / page_size][at % page_size]
}

pub fn PagedList.set(edit self, at: Size, item: T) {
  proved require at < @size
  claim never panics
  claim identical(@items, (old @items)[..at] + [item] + (old @items)[at + 1..])

  @pages[at / page_size].edit_value((edit page) => { page[at % page_size] = item })
  @items = proof_only(@items[..at] + [item] + @items[at + 1..])
}

pub fn PagedList.push(edit self, item: T) {
  claim never panics
  claim identical(@items, old @items + [item])

  if @size % page_size == 0 {
    @pages.push(Frozen.of([item; page_size]))
  } else {
    @pages[@size / page_size].edit_value((edit page) => { page[@size % page_size] = item })
  }

  @size += 1
  @items = proof_only(@items + [item])
}
