// Remembers the latest position of each key in a growing list, and can go back to how things stood
// when the list was shorter.

// `entry` is a position in the map, and `previous` is what it held, unless it was new.
type Overwrite { entry: Size, previous: Size? }

pub type Bookmarks<K: Key> {
  latest: Map<K, Size>,
  journal: List<Overwrite>,
  marks: ProofOnly<List<(K, Size)>>,  // one for each item of the journal
}
  claim every key: K { @latest.get(key) == last_mark(@marks, key) }
  claim every later in 0..@marks.size {
    every earlier in 0..later { @marks[earlier].1 <= @marks[later].1 }
  }

  // The journal can undo each mark.
  claim @journal.size == @marks.size
  claim every i, overwrite in @journal {
    overwrite.entry < @latest.size
      and @latest.key_at(overwrite.entry) == @marks[i].0
      and overwrite.previous == last_mark(@marks[..i], @marks[i].0)
  }
  claim every later, overwrite in @journal {
    if overwrite.previous is none {
      every earlier in 0..later { @journal[earlier].entry < overwrite.entry }
    }
  }

spec fn last_mark<K: Key>(marks: [(K, Size)], key: K) -> Size? {
  last = marks.last() else return none
  if last.0 == key { last.1 } else { last_mark(marks[..marks.size - 1], key) }
}

// Whether this mark has been made, and not forgotten.
pub spec fn Bookmarks.has<K: Key>(self, key: K, at: Size) -> Bool {
  any mark in @marks { mark.0 == key and mark.1 == at }
}

pub fn Bookmarks.new<K: Key>() -> Bookmarks<K> {
  claim every key: K, at: Size { not result.has(key, at) }

  Bookmarks<K> { latest: Map(), journal: [], marks: proof_only([]) }
}

pub fn Bookmarks.get<K: Key>(self, key: read K) -> Size? {
  claim if result is some(found) { @has(key, found) }
  claim every at: Size {
    if @has(key, at) { result is some(found) and at <= found }
  }

  @latest.get(key)
}

pub fn Bookmarks.mark<K: Key + Copy + Owned>(edit self, key: read K, at: Size) {
  proved require every other: K, place: Size {
    if @has(other, place) { place <= at }
  }

  claim every other: K, place: Size {
    @has(other, place) == ((old self).has(other, place) or (other == key and place == at))
  }

  known = @latest.size
  entry = @latest.position_or_insert(key, at)
  previous = replace(edit @latest.value_at(entry), at)
  @journal.push(Overwrite { entry, previous: if entry < known { previous } else { none } })
  @marks = proof_only(@marks + [(key, at)])
}

pub fn Bookmarks.mark_all<K: Key + Copy + Owned>(edit self, keys: [K], at: Size) {
  proved require every key: K, place: Size {
    if @has(key, place) { place <= at }
  }

  claim every key: K, place: Size {
    @has(key, place) == ((old self).has(key, place) or (keys.has(key) and place == at))
  }

  for key in keys { @mark(key, at) }
}

// Undoes the marks of this position and later ones.
pub fn Bookmarks.forget_from<K: Key + Copy + Owned>(edit self, first: Size) {
  claim every key: K, at: Size { @has(key, at) == ((old self).has(key, at) and at < first) }

  while @journal.last() is some(last) and @latest.value_at(last.entry) >= first {
    invariant @marks.is_prefix_of(old @marks)
    invariant every i in @marks.size..(old @marks).size { (old @marks)[i].1 >= first }

    if last.previous is some(at) {
      @latest.value_at(last.entry) = at
    } else {
      // Keys leave in the reverse of the order that they came, so no other entry moves.
      @latest.swap_remove(copy @latest.key_at(last.entry))
    }

    @journal.pop()
    @marks = proof_only(@marks[..@marks.size - 1])
  }
}

type Move = mark(key: Bool, other: Bool) | go_back(u8)

test "bookmarks agree with a search of the list" (moves: List<Move>) {
  var bookmarks = Bookmarks.new<(Bool, Bool)>(), list = List<(Bool, Bool)>()
  for move in moves {
    match move {
      :mark(a, b) => {
        bookmarks.mark((a, b), list.size)
        list.push((a, b))
      }
      :go_back(steps) => {
        list.truncate(max(list.size - steps % 4, 0))
        bookmarks.forget_from(list.size)
      }
    }

    for key in [(false, false), (false, true), (true, false), (true, true)] {
      expect bookmarks.get(key) == list.find_last_where(item => item == key)
    }
  }
}
