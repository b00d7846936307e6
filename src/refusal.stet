// Why a plan with no mistakes may get no report, and what the family is told instead.
//
// It may have too many sets of moves, which is checked here before any work is done. Or it may be
// too big, which shows only when the work outgrows its Room.
import ./columns { as_printed }
import ./draft { Draft, DraftEntry }

// Twelve bills with one move each make this many sets. An ordinary month has no more.
const max_sets = 4096

pub data TooManySets {}

// Each bill may be left where it is, or moved by any one of its lines.
pub spec fn set_count(entries: [DraftEntry]) -> Int {
  claim result >= 1

  last = entries.last() else return 1
  set_count(entries[..entries.size - 1]) * (1 + last.movable_to.size)
}

pub fn check_set_count(entries: [DraftEntry]) {
  claim fails == (set_count(entries) > max_sets)

  var sets = 1
  for entry in entries {
    sets *= 1 + entry.movable_to.size
    if sets > max_sets { fail TooManySets {} }
  }
}

pub fn too_many_sets() -> Text {
  """
    there are too many sets of moves to try.
    The limit is {max_sets.with_commas()}, which is what twelve bills with one move each make.
    Remove some 'movable' lines, or leave out --moves.
    """
}

pub fn too_big(draft: Draft) -> Text {
  var text = "this plan is too big to work out exactly.\n"
  if first_to_narrow(draft.entries) is some(at) {
    entry = draft.entries[at]
    name = as_printed(entry.name)
    text.add("Narrow {name} (line {entry.line}) first, since its dates are the most days apart.\n")
  }

  text.add("""
    These make a plan smaller, and can only overstate the risk:
    - give a bill just its earliest date
    - give pay just its latest date
    - round bills up and pay down to whole dollars
    """)
  if draft.entries.any(entry => not entry.movable_to.is_empty()) {
    text.add("\nTaking out 'movable' lines can also make a plan smaller.")
  }

  text
}

// The position of the entry whose dates are the most days apart, or none if each has just one.
fn first_to_narrow(entries: [DraftEntry]) -> Size? {
  claim (result is none) == every entry in entries { entry.span() == 0 }
  claim if result is some(at) {
    at < entries.size
      and (every entry in entries { entry.span() <= entries[at].span() })
      and every earlier in entries[..at] { earlier.span() < entries[at].span() }
  }

  at = try entries.find_max_by(entry => entry.span())
  if entries[at].span() > 0 { at } else { none }
}
