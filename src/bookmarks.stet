// Remembers the latest position of each key in a growing list, and can go back to how things stood
// when the list was shorter.

// `entry` is a position in the map, and `previous` is what it held, unless it was new.
type Overwrite { entry: Size, previous: Size? }

pub type Bookmarks<K: Key> { latest: Map<K, Size>, journal: List<Overwrite> }

pub fn Bookmarks.new<K: Key>() -> Bookmarks<K> { Bookmarks<K> { latest: Map(), journal: [] } }

pub fn Bookmarks.get<K: Key>(self, key: read K) -> Size? { @latest.get(key) }

// Positions have to be marked in order.
pub fn Bookmarks.mark<K: Key + Copy + Owned>(edit self, key: read K, at: Size) {
  known = @latest.size
  entry = @latest.position_or_insert(key, at)
  previous = replace(edit @latest.value_at(entry), at)
  @journal.push(Overwrite { entry, previous: if entry < known { previous } else { none } })
}

// Undoes the marks of this position and later ones.
pub fn Bookmarks.forget_from<K: Key + Copy + Owned>(edit self, first: Size) {
  while @journal.last() is some(last) and @latest.value_at(last.entry) >= first {
    if last.previous is some(at) {
      @latest.value_at(last.entry) = at
    } else {
      // Keys leave in the reverse of the order that they came, so no other entry moves.
      @latest.swap_remove(copy @latest.key_at(last.entry))
    }

    @journal.pop()
  }
}

type Move = mark(key: Bool, other: Bool) | go_back(u8)

test "bookmarks agree with a search of the list" (moves: List<Move>) {
  var bookmarks = Bookmarks.new<(Bool, Bool)>(), list = List<(Bool, Bool)>()
  for move in moves {
    match move {
      :mark(a, b) => {
        bookmarks.mark((a, b), list.size)
        list.push((a, b))
      }
      :go_back(steps) => {
        list.truncate(max(list.size - steps % 4, 0))
        bookmarks.forget_from(list.size)
      }
    }

    for key in [(false, false), (false, true), (true, false), (true, true)] {
      expect bookmarks.get(key) == list.find_last_where(item => item == key)
    }
  }
}
