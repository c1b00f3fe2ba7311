// Nobody is sent to unlock a boundary for nothing. Each of these laws makes one edit twice, of a
// scale and of the same scale with every lock lifted, and claims that the two answers are
// fair, as `is_fair` defines it.

part of proved

pub fn move_blames_fairly(edit scale: Bands, edit free: Bands, below: Str, to: Int) -> Bool {
  proved require is_without_locks(free.all, scale.all)
  claim result

  proof locks_take_no_room(free.all, scale.all)
  with_locks = refusal_of(() => scale.move_boundary(below, to))
  is_fair(with_locks, refusal_of(() => free.move_boundary(below, to)), scale)
}

pub fn resize_blames_fairly(
  edit scale: Bands,
  edit free: Bands,
  name: Str,
  low: Int,
  high: Int,
) -> Bool {
  proved require is_without_locks(free.all, scale.all)
  claim result

  proof locks_take_no_room(free.all, scale.all)
  with_locks = refusal_of(() => scale.resize(name, low, high))
  is_fair(with_locks, refusal_of(() => free.resize(name, low, high)), scale)
}

pub fn insert_blames_fairly(
  edit scale: Bands,
  edit free: Bands,
  name: Str,
  band: Band,
  is_above: Bool,
) -> Bool {
  proved require is_without_locks(free.all, scale.all)
  claim result

  spec position = insert_position(scale.all, name, is_above)
  with_locks = insert_refusal(edit scale, name, band, is_above)
  without_locks = insert_refusal(edit free, name, band, is_above)
  proof insert_answers_agree(old scale, old free, position else 0, band, with_locks, without_locks)
  is_fair(with_locks, without_locks, scale)
}

pub fn split_blames_fairly(
  edit scale: Bands,
  edit free: Bands,
  name: Str,
  at: Int,
  new_name: Str,
  min_width: Width,
) -> Bool {
  proved require is_without_locks(free.all, scale.all)
  claim result

  with_locks = refusal_of(() => scale.split(name, at, new_name, min_width))
  is_fair(with_locks, refusal_of(() => free.split(name, at, new_name, min_width)), scale)
}

pub fn removal_blames_fairly(edit scale: Bands, edit free: Bands, name: Str, into: Str) -> Bool {
  proved require is_without_locks(free.all, scale.all)
  claim result

  with_locks = refusal_of(() => scale.remove(name, into))
  is_fair(with_locks, refusal_of(() => free.remove(name, into)), scale)
}

// An edit that's refused with no locks gets that very refusal with them. Any other is refused only
// for a boundary that's locked, and isn't the bottom of the range. Unlocking that one leaves fewer
// locks and the same free scale, so unlocking each as it's named ends in success.
fn is_fair(with_locks: Refusal?, without_locks: Refusal?, scale: Bands) -> Bool {
  if with_locks is some(:locked(name)) {
    without_locks is none and scale.all[1..].any(band => band.name == name and band.is_low_locked)
  } else {
    with_locks == without_locks
  }
}

fn refusal_of(attempt: fn() -> List<Change> fails Refusal) -> Refusal? {
  _ = attempt() catch refusal { return refusal }
  none
}

// Lemmas, some of which revision_blame.stet uses too.

proof fn locks_take_no_room(free: [Band], bands: [Band]) {
  require is_without_locks(free, bands)
  claim every i in 0..=bands.size {
    room_for(free[..i]) == room_for(bands[..i]) and room_for(free[i..]) == room_for(bands[i..])
  }
}

proof fn needs_same_room(one: [Band], other: [Band]) {
  require one.size == other.size and every i, band in one { other[i].min_width == band.min_width }
  claim room_for(one) == room_for(other)

  if one.size > 0 { needs_same_room(one[..one.size - 1], other[..one.size - 1]) }
}

// An insert has too many cases to prove at once, so the rest of this file takes it in steps.

// How many bands a new one would have below it.
spec fn insert_position(all: [Band], name: Str, is_above: Bool) -> Int? {
  i = try all.find_where(band => band.name == name)
  if is_above { i + 1 } else { i }
}

spec fn is_insert_answer(answer: Refusal?, scale: Bands, i: Int, band: Band) -> Bool {
  if answer is some(refusal) {
    stops_insert(refusal, scale, i, band)
  } else {
    scale.can_insert(i, band)
  }
}

fn insert_refusal(edit scale: Bands, name: Str, band: Band, is_above: Bool) -> Refusal? {
  claim result is none or identical(scale, old scale)
  claim if insert_position(old scale.all, name, is_above) is some(i) {
    is_insert_answer(result, old scale, i, band)
  } else {
    result is some(:unknown_band(unknown)) and unknown == name
  }

  refusal_of(() => if is_above {
    scale.insert_above(name, band)
  } else {
    scale.insert_below(name, band)
  })
}

proof fn insert_answers_agree(
  scale: Bands,
  free: Bands,
  i: Int,
  band: Band,
  with_locks: Refusal?,
  without_locks: Refusal?,
) {
  require is_without_locks(free.all, scale.all) and 0 <= i <= scale.all.size
  claim if is_insert_answer(with_locks, scale, i, band)
      and is_insert_answer(without_locks, free, i, band) {
    is_fair(with_locks, without_locks, scale)
  }

  needs_same_room(free.all[..i], scale.all[..i])
  needs_same_room(with_lock_passed(band, free.all[i..]).1, with_lock_passed(band, scale.all[i..]).1)
}
