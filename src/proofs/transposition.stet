// Lemmas that say symbols which follow their keys can come back, and keep their ties whole.
part of transposition

// `chosen` sounds like the interval, and is spelled as this section needs.
spec fn is_interval_for(
  chosen: Interval,
  section: Tonality?,
  interval: Interval,
  accepted: [Tonality],
) -> Bool {
  chosen.semitones == interval.semitones
    and chosen.fifths() == fifths_for(section, interval, accepted)
}

proof fn items_come_back(start: [Item], there: [Item], back: [Item], up: Interval, down: Interval) {
  require down.letters == -up.letters and down.semitones == -up.semitones
  require items_follow_keys(start, there, up, []) and items_follow_keys(there, back, down, [])
  claim back == start
}

proof fn ties_stay_whole(from: [Item], to: [Item], interval: Interval, accepted: [Tonality]) {
  require items_follow_keys(from, to, interval, accepted), ties.share_spelling(from)
  claim ties.share_spelling(to)

  prove every at, item in to {
    if item.symbol is :note(end) and ties.note_before(to, at) is some(start) and start.is_tied {
      start.pitch == end.pitch
    }
  } by {
    tied_note_follows_its_start(from, to, interval, accepted, at)
  }
}

// A note that leaves a tie open has moved with the section that the tie started in, as the next
// will.
proof fn tied_note_follows_its_start(
  from: [Item],
  to: [Item],
  interval: Interval,
  accepted: [Tonality],
  at: Int,
) {
  require items_follow_keys(from, to, interval, accepted)
  claim if ties.note_before(to, at) is some(moved) and moved.is_tied {
    ties.note_before(from, at) is some(original)
      and ties.open_tie(from, at) is some(start)
      and symbols_are_apart(
        :note(original),
        :note(moved),
        interval.semitones,
        fifths_for(key_before(from, start), interval, accepted),
      )
  }

  if 0 < at <= from.size {
    tied_note_follows_its_start(from, to, interval, accepted, at - 1)
  }
}
