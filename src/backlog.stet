// Landings that have been passed, but not yet added to any balance.
//
// Until pay comes, the balance only falls, so it's lowest just before then. It doesn't matter on
// which of those days a bill lands, so all of its landings there can be joined and made as one.
part proofs/backlog

import ./reckoning { Progress, ways_ahead }
import ./spread { Point, all_ways }
import ./timeline { Landing, Step }

pub type Backlog { pub readonly landings: List<Landing> }
  claim has_each_entry_once(@landings)

pub spec fn has_each_entry_once(landings: [Landing]) -> Bool {
  every j in 0..landings.size {
    every i in 0..j { landings[i].entry != landings[j].entry }
  }
}

// The steps, with these landings put before them.
pub spec fn in_front(landings: [Landing], steps: [Step]) -> List<Step> {
  claim result.size == landings.size + steps.size and result[landings.size..] == steps

  last = landings.last() else return steps
  [:may_land(last)] + in_front(landings[..landings.size - 1], steps)
}

// However far an outcome has got, it has as many ways to dip by `last_day` in either.
pub spec fn are_alike(steps: [Step], others: [Step], last_day: Int) -> Bool {
  every now: Progress {
    if now.picked.is_empty() and now.last_day == last_day {
      ways_ahead(steps, now) == ways_ahead(others, now)
    }
  }
}

// The balance is counted again by `last_day`, and can't rise before then.
pub spec fn only_falls_until_counted(steps: [Step], last_day: Int) -> Bool {
  step = steps.first() else return false
  match step {
    :count(_) => step.day() <= last_day
    :may_land(landing) => not landing.may_raise() and only_falls_until_counted(steps[1..], last_day)
  }
}

pub fn Backlog.empty() -> Backlog { Backlog { landings: [] } }

pub fn Backlog.bytes(self) -> Size {
  @landings.sum(landing => landing.changes.sum(change => change.bytes()))
}

// Puts the landing last, joined with any that its entry has here already.
pub fn Backlog.add(edit self, landing: Landing) {
  claim is_added(landing, old @landings, @landings)

  if @landings.find_where(other => other.entry == landing.entry) is some(at) {
    @landings.push(joined(landing, @landings.remove(at)))
  } else {
    @landings.push(landing)
  }
}

pub spec fn is_added(landing: Landing, before: [Landing], after: [Landing]) -> Bool {
  at = before.find_where(other => other.entry == landing.entry)
    else return after == before + [landing]
  after.last() is some(both)
    and after == before.without(at) + [both]
    and both.entry == landing.entry
    and is_joined_from(both.changes, landing.changes, before[at].changes)
}

pub fn Backlog.remove(edit self, at: Size) -> Landing {
  require at < @landings.size
  claim result == (old @landings)[at] and @landings == (old @landings).without(at)

  @landings.remove(at)
}

pub spec fn is_joined_from(changes: [Point], some_changes: [Point], others: [Point]) -> Bool {
  changes.size == some_changes.size == others.size and every at, change in changes {
    change.cents == some_changes[at].cents == others[at].cents
      and change.ways.value() == some_changes[at].ways.value() + others[at].ways.value()
  }
}

// Any two landings of an entry have the same amounts, in the same order.
fn joined(landing: Landing, other: Landing) -> Landing {
  require landing.changes.size == other.changes.size
  require every at, change in landing.changes { change.cents == other.changes[at].cents }
  claim result.entry == landing.entry
    and is_joined_from(result.changes, landing.changes, other.changes)

  changes = List.filled_by(landing.changes.size, at => Point {
    cents: landing.changes[at].cents,
    ways: landing.changes[at].ways.add(other.changes[at].ways),
  })

  Landing { entry: landing.entry, date: landing.date, changes }
}
