// Keeps the most promising items, up to a limit, and remembers what the rest might have been worth.

pub type Width = Int where it >= 1

// A higher ceiling is more promising, and then an earlier time.
pub data Rank { ceiling: Int, time: Int }

pub type Beam<T> {
  width: Width,
  kept: Heap<(Rank, T)>,  // The least promising is first.
  pub readonly highest_dropped: Int?,
}

pub fn Beam.new<T>(width: Width) -> Beam<T> { Beam { width, kept: Heap(), highest_dropped: none } }

pub spec fn Beam.entries(self) -> [(Rank, T)] { @kept.items() }

// Whether an item with at least this ceiling was kept, or else is allowed for in `highest_dropped`.
pub spec fn Beam.accounts_for(self, ceiling: Int, item: T) -> Bool {
  @has_dropped(ceiling)
    or any entry in @entries() { ceiling <= entry.0.ceiling and identical(entry.1, item) }
}

pub spec fn Beam.has_dropped(self, ceiling: Int) -> Bool {
  @highest_dropped is some(highest) and ceiling <= highest
}

pub fn Beam.offer(edit self, rank: Rank, take item: T) {
  // Nothing is dropped without a trace.
  claim @accounts_for(rank.ceiling, old item)
  claim every entry in (old self).entries() { @accounts_for(entry.0.ceiling, entry.1) }
  claim if old @highest_dropped is some(highest) { @has_dropped(highest) }

  if @kept.size < @width {
    @kept.push((rank, item), (a, b) => a.0.is_below(b.0))
    return
  }

  var dropped = rank
  if @kept.peek() is some((least, _)) and least.is_below(rank) {
    dropped = @kept.replace_first((rank, item), (a, b) => a.0.is_below(b.0)).0
  }

  @highest_dropped = max(@highest_dropped else dropped.ceiling, dropped.ceiling)
}

// Returns the items that were kept, in no particular order.
pub fn Beam.into_items(take self) -> List<T> {
  claim every entry in (old self).entries() {
    any item in result { identical(item, entry.1) }
  }

  var items = List<T>()
  for (_, item) in take @kept.into_list() { items.push(item) }
  items
}

fn Rank.is_below(self, other: Rank) -> Bool {
  @ceiling < other.ceiling or (@ceiling == other.ceiling and @time > other.time)
}

test "a beam keeps the highest, and knows the highest of the rest" (ceilings: List<u8>, extra: u8) {
  width = 1 + Int(extra) % 4
  var beam = Beam.new<u8>(width)
  for ceiling in ceilings { beam.offer(Rank { ceiling, time: 0 }, ceiling) }

  descending = ceilings.sorted().reversed()
  expect beam.highest_dropped == descending.get(width).map(ceiling => Int(ceiling))
  expect beam.into_items().sorted().reversed() == descending.first_items(width)
}
