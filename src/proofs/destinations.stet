// Lemmas that say a transposition moves the opening key.
part of destinations

spec fn key_is_moved(from: Tonality?, to: Tonality?, interval: Interval) -> Bool {
  a = from else return to is none
  to is some(b)
    and b.is_minor == a.is_minor
    and b.tonic.fifths() == a.tonic.fifths() + interval.fifths()
}

proof fn first_key_of_parts_moves(from: [Part], to: [Part], interval: Interval, count: Int) {
  require from.size == to.size
  require every at, part in from {
    transposition.items_follow_keys(part.items, to[at].items, interval, [])
  }

  claim key_is_moved(first_key_of_parts(from, count), first_key_of_parts(to, count), interval)

  if 0 < count <= from.size {
    first_key_of_parts_moves(from, to, interval, count - 1)
    items = from[count - 1].items
    first_key_moves(items, to[count - 1].items, interval, items.size)
  }
}

proof fn first_key_moves(from: [Item], to: [Item], interval: Interval, count: Int) {
  require transposition.items_follow_keys(from, to, interval, [])
  claim key_is_moved(first_key(from, count), first_key(to, count), interval)
}
