// Two made-up operators who face the same storm, to give a trainee's tally some meaning.
import ./advice { Advice, advise }
import ./proposals { Proposal, proposals }
import ./shift { Shift }
import ./storm { Storm }

pub type Operator =
  // Follows all of the console's advice, the minute that it's given.
  | veteran
  // Sends crews just as promptly, but switches nothing on a circuit until it's repaired.
  | repairs_only

pub fn play(storm: Storm, operator: Operator) -> Shift { play_on(Shift(storm), operator) }

// Has an operator take over a shift, and see it to its end.
pub fn play_on(take shift: Shift, operator: Operator) -> Shift {
  // No minute passes while there's advice that the operator has yet to take.
  claim before Shift.advance(now) { not next_move(now, operator).is_action() }

  while not shift.is_over() {
    next = next_move(shift, operator)
    if next.is_action() { follow(edit shift, next) } else { shift.advance() }
  }

  shift
}

fn next_move(shift: Shift, operator: Operator) -> Advice {
  advise(shift, proposals(shift).filter(it => operator == :veteran or is_after_repair(shift, it)))
}

pub fn follow(edit shift: Shift, advice: Advice) {
  match advice {
    :call_off(index, _, _) => shift.call_off(index)
    :run(proposal) => shift.give_order(proposal.purpose, proposal.plan.steps())
    :send_crew(_, section) => shift.send_crew(section) catch _ {
      panic("advice only names a crew that can go")
    }
    else => {}
  }
}

fn is_after_repair(shift: Shift, proposal: Proposal) -> Bool {
  not shift.suspects().any(section => proposal.purpose == :restoring(section.circuit))
}

// From 1 to 3, by how near a tally came to the veteran's. It's 0 if the town was left in the dark.
pub fn stars(shift: Shift, veteran_tally: Int) -> Int {
  tally = shift.customer_minutes()
  if not shift.is_restored() { return 0 }
  if tally * 100 <= veteran_tally * 110 {
    3
  } else if tally * 100 <= veteran_tally * 150 {
    2
  } else {
    1
  }
}
