// How the month would look after each of several sets of moves.
import parallel
import ./chance { Chance }
import ./meaning { Household }
import ./outlook { Outlook }
import ./plan { Move, Plan }
import ./room { Room, TooBig }

pub fn outlooks_after(
  plan: Plan,
  sets: [List<Move>],
  risk: Chance,
  edit room: Room,
  cores: Int,
) -> List<Outlook> {
  require cores > 0
  claim if succeeds {
    result.size == sets.size
      and every at, outlook in result { outlook.is_true_of(Household.after(plan, sets[at]), risk) }
  }

  claim if succeeds {
    room.free == old room.free - result.sum(outlook => outlook.bytes())
  }

  // Each set is tried on its own copy of the plan, which counts against the room. Its size is found
  // just once, since that goes through every day of every range, and there may be thousands of
  // sets.
  copy_bytes = plan.bytes()

  // The sets of a batch run side by side, each in a share of the room. One that outgrows its share
  // is tried again by itself, as is one whose share has since been used up by the results. So
  // `cores` changes only the speed, and never what's refused.
  var outlooks = List<Outlook>()
  while outlooks.size < sets.size {
    spec first = outlooks.size
    batch = sets[outlooks.size..].first_items(cores)
    share = room.share(batch.size)
    tried = parallel.map(batch, moves => if_it_fits(plan, copy_bytes, moves, risk, share))
    for at, moves in batch {
      invariant outlooks.size == first + at and every done, outlook in outlooks {
        outlook.is_true_of(Household.after(plan, sets[done]), risk)
      }

      invariant room.free == old room.free - outlooks.sum(outlook => outlook.bytes())

      outlook = match tried[at] {
        some(found) if share.free <= room.free => found
        else => outlook_after(plan, copy_bytes, moves, risk, room)
      }

      room.hold(outlook.bytes())
      outlooks.push(outlook)
    }
  }

  outlooks
}

fn outlook_after(plan: Plan, copy_bytes: Size, moves: [Move], risk: Chance, room: Room) -> Outlook {
  claim if succeeds { result.is_true_of(Household.after(plan, moves), risk) }

  beside_copy = room.without(copy_bytes)
  Outlook.of_plan(plan.after(moves), risk, beside_copy)
}

fn if_it_fits(plan: Plan, copy_bytes: Size, moves: [Move], risk: Chance, room: Room) -> Outlook? {
  claim if result is some(outlook) { outlook.is_true_of(Household.after(plan, moves), risk) }

  outlook_after(plan, copy_bytes, moves, risk, room) catch TooBig(_) { none }
}
