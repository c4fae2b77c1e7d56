# Switching the Lights Back On

This is a storm console on which a trainee utility operator can practice getting a town's power
back. You have the night desk in Wickhaven, which has 6,420 customers. When a line goes down, the
console narrows down where the fault is, and proposes switching that cuts it out and borrows power
from next door. Your score, or *tally*, is the customer minutes without power, so lower is better.

## Starting it

It's a web page with no server, written in Stet. Run the first of these commands, and open the
address that it gives. Stet's pages are experimental, and this one has only been tried in Chromium.

    stet run --watch    # serves it at http://127.0.0.1:8080
    stet test           # runs the tests, some of them in Chromium
    stet prove          # proves the claims
    stet release        # writes the site to site/dist

## Playing a shift

The town has four *circuits*, each fed from its own substation through a *breaker*. Switches cut the
circuits into *sections*. A *tie* is a switch between two circuits, which is normally open, and
closing it lets one circuit borrow from the other. Square switches work remotely, and round ones
need a crew to drive there.

1. Choose a storm and start the shift, which begins at 18:00. Unless you turn them off, a coach
   points to the next move, and the clock waits for each decision.
2. When a fault trips a breaker, indicators on the poles report and customers call. Each section
   where those clues say that the fault may be is a *suspect*, and is drawn in red.
3. Give an *order*, which is a list of switches to open or close. You can run one of the console's
   *proposals*, click a switch to see what it would do and work it by hand, or write an order of
   your own and see it checked. The console's *interlock* locks out any step that's unsafe. If you
   think better of an order halfway through, you can cancel it, or *back out* to undo its switching.
4. Send a crew to find and repair the fault, and then switch its section back on. A section is
   *tagged* while a crew is working in it, and the interlock keeps it dead.

Most proposals are *restorations*, which bring back one circuit's dark sections. The other kind is a
*hand-back*, which returns borrowed sections to their own circuit, so that the lender has the amps
to feed someone who's dark.

The debrief charts your night beside two made-up operators. One only waits for the repairs, and the
other is a veteran who takes all the advice, and who can be beaten. `P` pauses, `1`, `2` and `3` set
the speed, and `?` shows the help.

### An example

Choose First squall, press "Start the shift", and take all the coach's advice. Quarry's breaker
trips at 18:03, and the clock then stops for these decisions:

| Time  | The coach advises                     | You press                    |
|-------|---------------------------------------|------------------------------|
| 18:06 | "Restore Quarry", for 1,070 customers | Run steps 1–4                |
| 18:06 | a crew for Chapel Street              | Send a crew to Chapel Street |
| 18:09 | "Restore Quarry", for 180 customers   | Run steps 1–2                |
| 19:14 | "Restore Quarry", for 340 customers   | Run step 1                   |

Everyone has power by 19:14. The debrief gives 32,320 for you and for the veteran, and 112,890 for
waiting for the repairs.

## What's proved, and what's only tested

Stet's prover shows, for every storm and whatever you do, that the town stays safe, that every
proposal is safe at each step, and that the tally counts just the customers who have no power. It
also shows that the clues are true, and that an order you write is safe if it passes its check. Each
rule below that begins with **Proved** says exactly how far that goes, and
[paths.stet](site/src/rules/paths.stet) says what its words mean.

**Every other rule is only tested.** That includes how long things take, when an order stops and the
reason that it names, most of the coach's advice, and all that the page draws and says. The tests
play random storms with a random trainee, and audit the log against a separate search. They also
read the page back, pick every section and switch with a pointer in a desktop's window and a
phone's, and measure the map and the desk in windows of many shapes.

The proofs have these limits:

- They cover the rules and not the page, and say nothing of a call that panics or never ends.
- The planner's search isn't proved safe. Each step that it tries goes through a proved check, and
  is dropped if that fails.
- It's only tested that an order works the steps that were planned, in their order. The town stays
  safe either way.
- The claims share the town's own tables with the code, and a few helpers, such as which sections a
  switch touches and whether a fault is repaired. So the audit works those out separately.

## The rules

### The town and its safety

- **Proved:** A customer has power exactly when an unbroken path of closed switches reaches a
  source.
- Each section draws a fixed load, and a line's limit is that of the switch on it. Substations never
  fail.
- **Proved:** What's *beyond* a switch, and so the load on its line, is the sections whose every
  path to a source goes through it, whichever way the power is going.
- **Proved:** The town never has joined sources, an overloaded line, power on a working crew or a
  live loop, whatever is switched and however orders overlap. The interlock refuses a step only for
  one of those four reasons, and never refuses to open a switch.
- **Proved:** A lockout names a danger that the refused step would really cause: a tagged section
  that it would energize, two sources that it would join, a ring that it would complete, or a line
  that it would overload, with the amps that the line would carry. Putting that into words is only
  tested.
- A switch moves only by an order or a trip, and a manual one only with a crew.

### Faults and clues

- A storm strikes no section twice, no substation, and nothing before the first minute. That's
  checked as each storm is made.
- **Proved:** Once the storm has struck a section, it has no power until it's repaired, even if
  nobody has noticed. The breaker that trips is the one that was feeding it.
- A fault on a dead line is hidden until it's patrolled or energized, and isn't a suspect. A
  proposal doesn't wait for a patrol. So any closing, even a proposal's, a written order's or a
  back-out's, can meet a hidden fault and trip a healthy circuit.
- **Proved:** Every clue is true. An indicator flashes exactly if the fault was beyond its pole at
  the trip, however late it's read, so on a borrowed line it can mean the opposite of usual. The
  fault is in what a trip points to, and not in what held. A caller who heard a bang is in its
  section or the next, and one who saw the damage is in it. A patrol finds nothing exactly if
  there's nothing there.
- **Proved:** Narrowing keeps exactly the sections that all of a fault's clues allow, so it never
  rules out the real one.
- A clue narrows as far as it should, and every indicator on the tripped circuit reports or is
  listed as silent. The console is told which fault each trip, reading and call is about.
- The console goes only by its clues. The compiler keeps the real sites and causes, and the strikes
  that nobody has seen, private to [damage.stet](site/src/rules/damage.stet). By the limits in
  package.stet and app.stet, it also keeps the planner, the advice, the draft and the views from
  running a copy of the shift to look ahead. That nothing else gives the truth away is only tested:
  two storms must have the same proposals, advice, what-ifs, checks and previews for as long as
  their logs read the same.
- **Proved:** The debrief's fault report gets the truth only once the shift is over, and then gets
  every strike, noticed or not.

### Crews

- A crew drives a block a minute, and takes 3 minutes at a switch, 8 to patrol and 30 to 80 to
  repair.
- A crew is working in a section from when it arrives to patrol until it leaves, and the section
  only has to be dead. A crew at a switch isn't working in a section, and works the switch from the
  ground, live or dead.
- **Proved:** A patrol is finished, or a minute of repair done, only on a section that's dead and
  tagged, whatever the crew's job is called. No tag outlasts its crew.

### Orders of every kind

- An order is listed until it ends, and can be canceled. It passes over a step whose switch is
  already in position. That takes the order's minute, but needs no crew.
- What's left of an order is checked again in each minute, even while it waits. It stops, and names
  the step and the reason, once a step would be locked out or would energize a suspect. Each kind
  has its own further reasons and exceptions, below.
- **Proved:** Only a switch that's ordered by hand ever energizes a suspect. No step of a proposal,
  a written order or a back-out does, whatever has changed since it was checked.
- By hand, you may close a switch onto a suspect after a warning. If the fault is there, the circuit
  that fed it trips. While that order waits for a crew or for its turn, it stops if it would now
  energize a suspect that you weren't warned of. It's proved never to energize one of those, but
  recording the warning is only tested.
- Running a proposal replaces any order that's restoring the same circuit. A written order or a
  back-out replaces none, and several may run at once.
- However a written order or a back-out ends, even at 06:00, the log says how many of those it cut
  off are still dark, if any. Someone who has had power since, or who lost it to a trip, isn't one
  of those.

### Taking turns at remote switches

- The console works at most one remote switch in any minute, in the whole town, and a breaker counts
  as one. That minute's *turn* is shared by every kind of order, and the made-up operators keep the
  same rule.
- **Proved:** The log never has two remote switches worked in the same minute, and nothing is ever
  taken out of it. That it has every switch that moves, and that its counts are right, is only
  tested.
- A new order's remote first step is immediate if the turn is free. Otherwise it waits, and the page
  says so before it's ordered.
- Each turn goes to the oldest order whose next step is remote and due, so no step waits while the
  turn is free. An order's next step is due in the minute after its last. One that's waiting on a
  crew holds up no other, and canceling an order doesn't give back a turn that it used.
- A trip, a switch that a crew works, sending a crew, and a step that's passed over use no turn and
  wait for none.

### Run buttons

- **Proved:** The count on a proposal's Run button is the customers who are dark now and have power
  after the last step. A proposal is said to need a crew exactly if one of its steps does.
- A draft's Run button gives how many are dark now and lit at the end, and how many are lit now and
  left off.
- Every Run button gives the time, which includes the wait if this minute's turn is gone. Under it
  are the customer minutes that the order saves or costs over the next 60 minutes, against nothing
  changing at all. If a crew is needed and none is free, there's no time or saving, but the order
  can still be run.
- Unless a new fault, another order, or a crew that starts or ends a job interferes, a real run has
  the customers and the time that were shown, and a written order has the saving too.

### Proposals

- **Proved:** A proposal never joins two live sources, overloads a line or energizes a section where
  a crew is working. That holds after each of its steps, starting from the shift as it stands. No
  step leaves power on a fault that the console knows of, or on any suspect.
- **Proved:** A circuit gets a proposal if one of its dark sections could safely be fed on its own
  from a live neighbor with amps to spare, unless an order holds it back.
- A circuit is held back while it's being restored, and while a hand-back, a written order or a
  back-out has yet to work one of its switches. A written order or a back-out does that even while
  it waits on a crew.
- While the next step of a restoration or a hand-back needs a crew, a circuit that it holds back
  still gets its remote proposal, unless that would close a tie which the hand-back opened.
- A restoration takes nobody's power away, and leaves out no section that could be fed on its own.
- A proposal stops if the storm has made it useless.
- Proposals are chosen greedily, and aren't always the best. The console doesn't move a lender's own
  customers to a third circuit to make room, though you may.

### Hand-backs

- A hand-back drops the borrowers until they're relit. It's offered only when nothing else is
  proposed or under way, and if they'd have to wait for a crew, one has to be free.
- **Proved:** It's offered only if its steps would end with power for everyone who has it, and for
  someone more. Each one is checked for that.
- One is offered if one tie and one other switch would do it, and it opens no tie that it could do
  without.
- **Proved:** Once it's running, it opens a switch only if the steps that it has left would bring
  back someone who's dark.
- When they wouldn't, or when the storm has left it unable to relight the borrowers, it stops and
  cuts nobody off. It doesn't stop for a later step while its next is a safe closing that brings
  someone back, or whose switch is closed already.

### Writing an order

- "Write an order" begins an empty *draft*, and "Copy to draft" begins one from a proposal. Select
  any switch on the map, even if it's locked out or in the draft already, and add its Open or Close
  with the buttons under the map, or with `O` or `C`. To move a step, drag it, tap its handle and
  then its new place, or press Space on its handle and use the arrow keys.
- There's one draft, and it lasts until it's run or discarded, or the shift ends. A copy asks before
  it overwrites a draft that has any steps. Drafting changes nothing in the town and doesn't stop
  the clock, even while that question is open.
- The *check* takes the steps in order from the town as it stands, ignores other orders, and follows
  every change to the draft or the town.
- Each step says how many it brings back or cuts off, whether it needs a crew, or that its switch is
  already in position. One that brings customers back names the line with the fewest amps to spare,
  of those whose load it raises. If several have as few, that's the one carrying most.
- The first step that the interlock would refuse, or that would energize a suspect, is *marked* with
  its reason, and later steps are unchecked. A marked or empty draft can't be run.
- **Proved:** The steps that pass are safe, and energize no suspect. A marked step would really do
  what's said, and a suspect is named only if the interlock has no reason of its own. Any number
  that a step is said to bring back or cut off is right, and so are the line that it names and that
  line's load. Saying that a switch is already in position is only tested.
- Picking a step that passed previews the town after it, on the map alone. The top bar, the desk and
  the selected switch go on telling of the real town. The preview ends with its own button or
  Escape, or when its step is removed or no longer passes.

### Running a written order

- A written order may cut customers off on purpose, but is held to the check that was shown when Run
  was pressed. It stops once what's left would cut off a section that no step of that check did, or
  would cut one off and no longer bring it back as checked. That means by the step that brought it
  back in the check, and at the end if the check left it lit.
- That last reason is about cuts that are still to come. If it can no longer bring back someone whom
  it has already cut off, it goes on, since its other steps may still help the rest.
- It doesn't stop for a later step while its next is a closing that passes the check and relights
  someone whom it cut off.
- **Proved:** Comparing what's left with the check misses no extra section that would be cut off, or
  cut off and not relit. Recording the check, and comparing before each step, are only tested.

### Backing out

- Once a proposal or a written order has moved a switch, it has "Back out" beside Cancel. That asks
  no question. It ends this *first order* as Cancel does, and lists "Backing out" as the newest
  order, which has no Back out of its own.
- **Proved:** A back-out is planned as the opposite of each step that moved a switch, last first,
  and no other step. Its switching cuts off only those whom the first order brought back. Recording
  which switches that order moved, and whom it brought back, is only tested.
- Steps that were passed over, or not yet taken, moved nothing, but a closing that met a fault did
  move its switch. A back-out moves no other switch, and unless a trip, a crew's tag or another
  order interferes, every switch ends where it was. The tally and the log keep all that happened.
- If others have since been fed through a switch that it would open, it stops and names them.
- **Proved:** It opens no switch on anyone who had power when the first order was given, unless the
  steps that it has left would bring them back, as the town stands at that moment. Recording who had
  power, and going on to take those steps, are only tested.
- Otherwise it stops before that cut, and names the step and their sections. It stops at once,
  unless the steps before the cut would bring back someone who's dark. So whatever has changed, one
  that's left alone ends with power for everyone who had it both as it began and when the first
  order was given. Those whom that order found dark and brought back may be left dark.
- It doesn't stop for a later step while its next is a safe closing that brings someone back.

### The coach

- The coach only advises, so no crew is called off or held back unless you choose it.
- Before anything else, it advises calling off a crew exactly if one is driving to a section which a
  proposal, offered or running, would relight. That includes the borrowers whom a hand-back drops
  and relights. The crew would tag the section as it arrived, and stop the order.
- **Proved:** It advises a patrol, or an order that needs a crew, only if that leaves a crew free
  for each running order that has a manual step to come and no crew on it. A step whose switch is
  already in position needs none. That it does advise them when it can is only tested.
- While it leaves a crew free, it gives its usual advice to wait.
- While a fault is known, it doesn't advise a hand-back whose borrowers would wait for a crew.
- If all its advice is taken, no order is stopped by a crew, or waits for a free one. Taking it
  still ends the storm after any moves of your own.
- **Proved:** The debrief's veteran lets no minute pass with advice untaken. That it gets the same
  advice as you is only tested.

### The shift and the page

- **Proved:** Each minute adds just the customers who have no power to the tally. Giving, canceling
  or backing out of an order, or sending or calling off a crew, never moves the tally or the clock.
- A shift ends when the storm has passed, every fault is repaired and everyone has power, or else at
  06:00. Borrowed sections needn't be handed back.
- Best tallies are saved in the browser, and outlast a change to the rules or the advice. A shift
  doesn't survive a reload, so the browser asks first, though a phone's may not.
- In a window that's under 900 px wide, or at most 540 px high, the desk goes under the map and the
  page scrolls. In any other they're side by side.

## The code

- site/src/rules has the network, the interlock, the planner and the simulation, with no page in
  them. There, shift_orders.stet carries orders out, and stops.stet says why each kind stops.
- site/src/desk.stet has the page's state, and draft.stet the draft's. The views are in site/src/map
  and site/src/panels.
- The rules' tests share helpers.tests and the random trainee in trainee.tests, and the page's share
  playing.tests. search.tests and left_out.tests are second opinions, so keep them apart from the
  code that they check.

It uses Stet's look, zoomable, sortable, data_table, dialog, toasts, tooltips, shortcuts and icons.
It leaves out panes, since the map and the desk have to stack on a phone, and tabs, since an
operator needs the faults, the switching and the log together. Stet has no part for charts, so the
debrief's is plain SVG.
