# Switching the Lights Back On

A storm console for a trainee utility operator. You have the night desk in Wickhaven, with four
circuits and 6,420 customers. Breakers trip, indicators on the poles report, and customers call. The
console narrows each fault to a stretch of line, and proposes switching that cuts it out and borrows
power from next door. Your score is the customer minutes without power.

It's a web page with no server, written in Stet. Stet's pages are experimental, and this one has
only been tried in Chromium.

    stet run --watch    # serves it at http://127.0.0.1:8080
    stet test           # runs the tests, some of them in Chromium
    stet prove          # proves the claims
    stet release        # writes the site to site/dist

## How to play

1. Choose a storm and start the shift. Unless you turn them off, a coach points to the next move,
   and the clock waits for each decision.
2. When a breaker trips, watch the red stretch shrink as the clues come in.
3. Run a proposed sequence, or click a switch to see what it would do and work it yourself. Square
   switches are remote, and the console works one of them a minute. Round ones need a crew to drive
   there. Or write a switching order of your own, and see it checked before you run it. If you think
   better of an order halfway through, back out of it.
4. Send a crew to find and repair the fault, and then switch its section back on.

The debrief charts your night beside a veteran who takes all the advice, and who can be beaten. `P`
pauses, `1`, `2` and `3` set the speed, and `?` shows the help.

## The coach

The coach only advises. No crew is called off or held back unless you choose it.

- Before anything else, it advises calling off any crew that's driving to a section which a
  proposal, offered or running, would relight. A hand-back counts, and so do the borrowers that it
  drops and relights. The crew would tag the section as it arrived, and stop the order.
- It leaves one crew free for each running order that has a manual step to come and no crew on it,
  and advises no patrol or other order that would take that crew. A step whose switch is already in
  position needs none.

## Remote switching takes time

- **The console works at most one remote switch in any minute, in the whole town.** A breaker counts
  as one. It makes no difference whether the step comes by hand, or from a proposal, a hand-back,
  a written order or a back-out, and the debrief's made-up operators keep the same rule.
- A new order's remote first step is immediate if none has been worked yet in this minute. Otherwise
  it waits, and the page says so before it's ordered. A waiting order is listed, and can be
  canceled.
- Each minute's turn goes to the oldest order whose next step is remote and due. An order's next
  step is due in the minute after its last. One that's waiting on a crew holds up no other, and
  canceling an order doesn't give back a turn that it used.
- A trip, a switch that a crew works, and sending a crew use no turn and wait for none. Nor does a
  step that's passed over because its switch is already in position, though it's still its order's
  step for that minute.
- A waiting step is checked again in each minute, up to the one when it's taken, and stops with its
  reason as any step does.
- A Run button's time includes the wait when this minute's turn is gone. Other orders may still
  delay the run.

## Writing a switching order

**Writing.** "Write an order" begins an empty draft, and "Copy to draft" begins one from a proposal.
Select any switch on the map, even if it's locked out or in the draft already, and add its Open or
Close with the buttons under the map, or with `O` or `C`. To move a step, drag it, tap its handle
and then its new place, or press Space on its handle and use the arrow keys.

- There's one draft, and it lasts until it's run or discarded, or the shift ends. A copy asks before
  it overwrites a draft that has any steps.
- Drafting changes nothing in the town and doesn't stop the clock, even while that question is open.

**Checking.** The check takes the steps in order from the town as it stands, ignores other orders,
and follows every change to the draft or the town.

- Each step says how many it brings back or cuts off, whether it needs a crew, or that its switch is
  already in position. One that brings customers back names the line with the fewest amps to spare,
  of those whose load it raises. On a tie, that's the one carrying most.
- The first step that the interlock would refuse, or that would energize a suspect, is marked with
  its reason, the interlock's first. Later steps are unchecked. A marked or empty draft can't be
  run, so trying a suspect is still a single switch by hand.
- Picking a step that passed previews the town after it, on the map alone. The top bar, the desk and
  the selected switch go on telling of the real town. The preview ends with its own button or
  Escape, or when its step is removed or no longer passes.
- The Run button gives how many are dark now and lit at the end, how many are lit now and left off,
  and the time. A step that's passed over takes its minute, but needs no crew and waits for no turn.
- Under every Run button, a proposal's too, are the customer minutes that it saves or costs over the
  next 60 minutes, against nothing changing at all. If a crew is needed and none is free, there's no
  time or saving, but it can still be run.

**Running.** The draft becomes a listed order that replaces no other. It takes turns, uses crews and
is canceled as any order is, and several may run at once. It may cut customers off on purpose. "Its
check" is the one that was shown when Run was pressed.

- It stops, with the step and the reason, once what's left would be marked, would cut off a section
  that no step of its check did, or would cut one off and no longer bring it back as checked. That
  means by the step that brought it back in the check, and at the end if the check left it lit.
- That last reason is about cuts that are still to come. If it can no longer bring back someone whom
  it has already cut off, it goes on, since its other steps may still help the rest.
- It doesn't stop for a later step while its next is a closing that passes the check and relights
  someone it cut off.
- However it ends, even at 06:00, the log says how many of those it cut off are still dark, if any.
  Someone who has had power since, or who lost it to a trip, isn't one of those.
- While it has yet to work a switch on a circuit, that circuit gets no proposal.

## Backing out

Once a listed order has moved a switch, it has "Back out" beside Cancel, whether it's a proposal, a
hand-back or a written order. That asks no question. It ends the order as Cancel does, and lists a
new one, "Backing out".

- The new order has the opposite of each step that moved a switch, last first. Steps that were
  passed over, or not yet taken, are left out. A closing that met a fault did move its switch.
- It moves no other switch, and turns no clock back: the tally and the log keep all that happened.
- It's the newest order, and replaces no other. It takes turns, uses crews and passes over a switch
  that's already in position. It can be canceled, but has no Back out of its own.
- It may cut off those whom a step of the first order brought back, and nobody else. So if others
  have since been fed through a switch that it would open, it stops and names them.
- It drops someone who had power when the first order was given only if its later steps will bring
  them back. Otherwise it stops before that cut, and names the step and their sections. It stops at
  once, unless the steps before the cut would bring back someone who's dark. Those who were dark
  when that order was given, and whom it brought back, may be left dark.
- It also stops, with the step and the reason, once what's left would be locked out or would
  energize a suspect. It doesn't stop for a later step while its next is a safe closing that brings
  someone back.
- However it ends, even at 06:00, the log says how many of those it cut off are still dark, if any.
  They're counted as a written order's are.
- While it has yet to work a switch on a circuit, that circuit gets no proposal.

## The rules, and what's proved

[paths.stet](site/src/rules/paths.stet) says what the rules mean, in terms of paths of closed
switches. Below, a *suspect* is a section where the clues say that a fault may be, and a section is
*tagged* while a crew is working in it. The *interlock* is what locks out an unsafe step.

These are proved:

- **A customer has power exactly when an unbroken path of closed switches reaches a source.** Each
  minute adds just the customers who have no such path to the tally. Giving, canceling or backing
  out of an order, or sending or calling off a crew, never moves the tally or the clock.
- **A proposed sequence never joins two live sources, overloads a line or energizes a section where
  a crew is working.** That holds after each of its steps, starting from the shift as it stands. No
  step leaves power on a fault that the console knows of, or on any section that's suspected.
- **The town itself never has joined sources, an overloaded line, power on a working crew or a live
  loop,** whatever is switched and however orders overlap. The interlock refuses a step only for one
  of those four reasons, and never refuses to open a switch.
- **Only a switch that's ordered by hand ever energizes a suspect.** No step of a written order, a
  proposal or a back-out does, whatever has changed since it was checked.
- **A back-out is planned as the opposite of each of the first order's moves, last first, and no
  other step.** Its switching cuts off only those whom the first order brought back. Recording which
  switches that order moved, and whom it brought back, is only tested.
- **A back-out opens no switch on anyone who had power when the first order began, unless the steps
  that it has left would bring them back,** as the town stands at that moment. Recording who had
  power, and going on to take those steps, are only tested.
- **The steps that pass a draft's check are safe, and energize no suspect.** A marked step would
  really do what's said, and a suspect is named only if the interlock has no reason of its own. Any
  number that a step is said to bring back or cut off is right, and so are the line that it names
  and that line's load. Saying that a switch is already in position is only tested.
- **A lockout names a danger that the refused step would really cause:** a tagged section that it
  would energize, two sources that it would join, a ring that it would complete, or a line that it
  would overload, with the amps that the line would carry. Putting that into words is only tested.
- **The log never has two remote switches worked in the same minute,** whatever the trainee does,
  and nothing is ever taken out of it. That it has every switch that moves is only tested.
- **A patrol is finished, or a minute of repair done, only on a section that's dead and tagged,**
  whatever the crew's job is called. No tag outlasts its crew.
- **Once the storm has struck a section, it has no power until it's repaired,** even if nobody has
  noticed. The breaker that trips is the one that was feeding it.
- **What's beyond a switch,** and so the load on its line, is the sections whose every path to a
  source goes through it, whichever way the power is going.
- **Every clue is true.** An indicator flashes exactly if the fault was beyond its pole at the trip,
  however late it's read. The fault is in what a trip points to, and not in what held. A caller who
  heard a bang is in its section or the next, and one who saw the damage is in it. A patrol finds
  nothing exactly if there's nothing there.
- **So narrowing never rules out the real fault.** It keeps exactly the sections that all its clues
  allow.
- **A circuit gets a proposal if one of its dark sections could safely be fed on its own** from a
  live neighbor with amps to spare, unless it's already being restored, or a hand-back, a written
  order or a back-out has yet to work one of its switches.
- **A hand-back is offered only if its steps would end with power for everyone who has it, and for
  someone more.** Each one is checked for that. Once it's running, it opens a switch only if the
  steps that it has left would bring back someone who's dark.
- **The count on a proposal's Run button** is the customers who are dark now and have power after
  the last step. A proposal is said to need a crew exactly if one of its steps does.
- **The coach advises a patrol, or an order that needs a crew, only if that leaves a crew free for
  each running order that will need one.** That it does advise them then is only tested.
- **The debrief's veteran lets no minute pass with advice untaken.** That it gets the same advice as
  the trainee is only tested.

**A real run can differ from its plan.** A fault on a dead line is hidden, and isn't a suspect. So
any closing, even a proposal's, a checked draft's or a back-out's, can meet one and trip a healthy
circuit. And it's only tested that an order works the steps that were planned, in their order. The
town stays safe either way.

**The console goes only by its clues.** The compiler keeps the real sites and causes, and the
strikes that nobody has seen, private to [damage.stet](site/src/rules/damage.stet). It also keeps
the planner, the advice, the draft and the views from running a copy of the shift to look ahead, by
the limits in package.stet and app.stet. It's proved that the fault report gets the truth only once
the shift is over, and then gets every strike, noticed or not. That nothing else gives the truth
away is only tested.

The proofs cover the rules and not the page, and say nothing of a call that panics or never ends.
The planner's search isn't proved safe: each step that it tries goes through a proved check, and is
dropped if that fails. These are only tested:

- A real run takes the time on its Run button and brings back that count, unless a new fault,
  another order, or a crew that starts or ends a job interferes. Proposals are chosen greedily, and
  aren't always the best.
- With the same exceptions, a written order has the customers, the time and the saving that its
  check gave. Random orders are run in random storms, and compared with the log and the tally.
- A written order stops rather than do worse than its check, and the log counts those it leaves
  dark. One part is proved: comparing what's left with the check misses no extra section that would
  be cut off, or cut off and not relit. Recording the check, and comparing before each step, aren't.
- Unless a trip, a crew's tag or another order interferes, backing out ends with every switch where
  it was. Even among other orders, it moves only the first order's switches, in reverse, and the log
  counts those it leaves dark. When the button is offered, when a back-out stops, and the proposals
  that it holds back are tested too.
- Whatever changed before it began, a back-out that's left alone ends with power for everyone who
  had it both then and when the first order began.
- A restoration takes nobody's power away, and leaves out no section that could be fed on its own.
  A remote one is offered where it would help, even while a hand-back needs a crew.
- A hand-back is offered if one tie and one other switch would do it, and opens no tie that it could
  do without. It opens none once the storm has left it unable to relight the borrowers.
- No hand order closes onto a known fault unless the trainee was warned. Each step is proved to keep
  clear of the suspects that it's given, and giving it the right ones is only tested.
- The console tells no more than its log does. Two storms are played side by side, and must have the
  same proposals, advice, what-ifs, checks and previews for as long as their logs read the same.
- A clue narrows as far as it should, every indicator on the tripped circuit reports or is listed as
  silent, and the log's counts are right. Whole shifts are audited against a separate search.
- A switch moves only by an order or a trip, and a manual one only with a crew.
- Each minute's turn goes to the oldest order that's due, and no step waits while the turn is free.
  Shifts with long queues are checked a move at a time, against the switches' real positions.
- The times that crews and orders take, and the step and reason that a stopped order names.
- The coach advises calling off a crew exactly if one is in a proposal's way. If all its advice is
  taken, no order is stopped by a crew, or waits for a free one.
- After random moves by a trainee, taking the advice still ends the storm.
- The town's own tables, and a few helpers such as which sections a switch touches and whether a
  fault is repaired. The claims share those with the code, so the audit works them out separately.
- All that the page draws and says, which the page tests read back. In Chromium, a pointer picks
  every section and switch, in a desktop's window and a phone's. The map and the desk are measured
  in windows of many shapes.

It's checked as a storm is made that it strikes no section twice, no substation, and nothing before
the first minute.

## Settled rules and limits

- Each section draws a fixed load, and a line's limit is that of the switch on it. Substations never
  fail.
- A crew drives a block a minute, and takes 3 minutes at a switch, 8 to patrol and 30 to 80 to
  repair.
- A crew counts as working from when it arrives to patrol until it leaves. Its section only has to
  be dead, and the interlock keeps it so. A crew at a switch isn't working in a section. It works
  the switch from the ground, live or dead.
- "Beyond" an indicator means away from the source that fed it at the trip, so on a borrowed line it
  can be the opposite of usual.
- You may close a switch onto a suspect section by hand, after a warning. If the fault is there, the
  circuit that fed it trips. While the order waits for a crew or for its turn, it stops if it would
  now energize a suspect that you weren't warned of.
- A fault on a dead line is hidden until it's patrolled or energized. A proposal doesn't wait for a
  patrol, so it can meet a hidden fault and trip a healthy circuit.
- The console is told which fault each trip, reading and call is about.
- What's left of an order is checked before each step. If the storm has made it unsafe or useless,
  it stops and says why. Running a proposal replaces any order that's restoring the same circuit.
- A hand-back returns borrowed sections to their own circuit, to free amps for someone who's dark.
  It drops the borrowers until they're relit, and is offered when nothing else is proposed or under
  way. If they'd have to wait for a crew, one has to be free, and the coach doesn't advise it while
  a fault is known.
- A hand-back holds back the proposals of each circuit where it has yet to work a switch. But while
  its next step needs a crew, such a circuit gets its remote proposal, unless that would close a tie
  which the hand-back opened. Other circuits get their proposals as usual.
- Once the rest of a hand-back would bring back nobody who's dark, it stops and cuts nobody off.
- A back-out stops rather than cut off others who have since been fed through its switches.
- A back-out stops for a later step that's locked out, unless its next step safely brings someone
  back.
- A back-out's closing can meet a hidden fault, as any closing can.
- A written order or a back-out holds back a circuit's proposals, even while it waits on a crew.
- The console doesn't move a lender's own customers to a third circuit to make room. A trainee may.
- A shift ends when the storm has passed, every fault is repaired and everyone has power, or else at
  06:00. Borrowed sections needn't be handed back.
- In a window that's under 900 px wide, or at most 540 px high, the desk goes under the map and the
  page scrolls. In any other they're side by side.
- Best tallies are saved in the browser, and those from before a change to the rules or the advice
  stay as they are. A shift doesn't survive a reload, so the browser asks first, though a phone's
  may not.

## The code

- site/src/rules has the network, the interlock, the planner and the simulation, with no page in
  them.
- site/src/desk.stet has the page's state, and draft.stet the draft's. The views are in site/src/map
  and site/src/panels.

It uses Stet's look, zoomable, sortable, data_table, dialog, toasts, tooltips, shortcuts and icons.
It leaves out panes, since the map and the desk have to stack on a phone, and tabs, since an
operator needs the faults, the switching and the log together. Stet has no part for charts, so the
debrief's is plain SVG.
