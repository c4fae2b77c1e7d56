// Says that a plan's first step would wait its turn, to go under its Run button.
import ../desk
import ../rules/sequence { Sequence }
import ../rules/timing

pub view TurnNote(plan: Sequence) {
  switch = timing.waiting_switch(desk.shift, plan) else return

  <p class="turn">"One remote switch a minute: {switch.label()} will wait its turn."</p>
}
