// Leaves out the abandonments that would tell a reader nothing more, because another covers them.
import ./abandonments { Abandonment }

// Under each chronology, `other` has all of this one's gaps, is only unknown if this one is, and is
// a no if this one is.
pub spec fn is_covered_by(one: Abandonment, other: Abandonment) -> Bool {
  one.readings.size == other.readings.size and every i in 0..one.readings.size {
    (every gap in one.readings[i].years { other.readings[i].years.has(gap) })
      and (one.readings[i].answer == :unknown or other.readings[i].answer != :unknown)
      and (one.readings[i].answer != :no or other.readings[i].answer == :no)
  }
}

pub spec fn none_covers_another(listed: [Abandonment]) -> Bool {
  every i in 0..listed.size {
    every j in 0..listed.size { i == j or not is_covered_by(listed[i], listed[j]) }
  }
}

pub spec fn are_picked_in_order(picked: [Abandonment], all: [Abandonment]) -> Bool {
  (every one in picked { all.has(one) }) and every i in 0..picked.size {
    every j in i + 1..picked.size { comes_before(all, picked[i], picked[j]) }
  }
}

spec fn comes_before(all: [Abandonment], one: Abandonment, other: Abandonment) -> Bool {
  any i in 0..all.size {
    any j in i + 1..all.size { all[i] == one and all[j] == other }
  }
}

pub fn covers(one: Abandonment, other: Abandonment) -> Bool {
  require one.readings.size == other.readings.size
  claim result == is_covered_by(other, one)

  for i, theirs in other.readings {
    ours = one.readings[i]
    if ours.answer == :unknown and theirs.answer != :unknown { return false }
    if theirs.answer == :no and ours.answer != :no { return false }
    if not theirs.years.all(gap => ours.years.has(gap)) { return false }
  }

  true
}

fn is_covered_by_another(listed: [Abandonment], at: Int) -> Bool {
  require 0 <= at < listed.size
  claim result == any i in 0..listed.size { i != at and is_covered_by(listed[at], listed[i]) }

  // There can be thousands of entries, and looking for just one gap rules out nearly all of them.
  one = listed[at]
  rival = one.readings.find_where(reading => reading.answer == :yes) else panic("a rival shows it")
  gap = one.readings[rival].years[0]
  for i, other in listed {
    if i != at and other.readings[rival].years.has(gap) and covers(other, one) { return true }
  }

  false
}

pub fn without_covered(take all: List<Abandonment>) -> List<Abandonment> {
  claim are_picked_in_order(result, old all)
  claim none_covers_another(result)
  claim every one in old all {
    any other in result { is_covered_by(one, other) }
  }

  var at = 0
  while at < all.size {
    // No entry covers one that has been kept.
    invariant every done in 0..at {
      every i in 0..all.size { i == done or not is_covered_by(all[done], all[i]) }
    }

    // Whatever covers a removed entry also covers those that it did.
    invariant every one in old all {
      any other in all { is_covered_by(one, other) }
    }

    if is_covered_by_another(all, at) { _ = all.remove(at) } else { at += 1 }
  }

  all
}
