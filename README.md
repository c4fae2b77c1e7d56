# Switching the Lights Back On

A storm console for a trainee utility operator. You have the night desk in Wickhaven, with four
circuits and 6,420 customers. Breakers trip, indicators on the poles report, and customers call. The
console narrows each fault to a stretch of line, and proposes switching that cuts it out and borrows
power from next door. Your score is the customer minutes without power.

It's a web page with no server, written in Stet. Stet's pages are experimental, and this one has
only been tried in Chromium.

    stet run --watch    # serves it at http://127.0.0.1:8080
    stet test           # runs the tests, some of them in Chromium
    stet prove          # proves the claims
    stet release        # writes the site to site/dist

## How to play

1. Choose a storm and start the shift. Unless you turn them off, a coach points to the next move,
   and the clock waits for each decision.
2. When a breaker trips, watch the red stretch shrink as the clues come in.
3. Run a proposed sequence, or click a switch to see what it would do and work it yourself. Square
   switches are remote, and round ones need a crew to drive there.
4. Send a crew to find and repair the fault, and then switch its section back on.

The debrief charts your night beside a veteran who takes all the advice, and who can be beaten. `P`
pauses, `1`, `2` and `3` set the speed, and `?` shows the help.

## The rules, and what's proved

[paths.stet](site/src/rules/paths.stet) says what the rules mean, in terms of paths of closed
switches. These are proved:

- **A customer has power exactly when an unbroken path of closed switches reaches a source.** Each
  minute adds just the customers who have no such path to the tally.
- **A proposed sequence never joins two live sources, overloads a line or energizes a section where
  a crew is working.** That holds after each of its steps, starting from the shift as it stands. Nor
  does it turn on a section that has a fault which the console knows of.
- **The town itself is never in such a state,** whatever is switched by hand and however orders
  overlap. It never has a live loop either. An arrangement is refused only for one of those reasons.
- **The load that's worked out for a line** is that of the sections whose every path to a source
  goes through it.
- **Narrowing never rules out the real fault,** and keeps exactly the sections that all its clues
  allow.

The planner isn't proved. Each step that it tries goes through a proved check, and is dropped if
that fails. So these are only tested:

- The proposals bring back the customers that they say, in the time that they say if nothing
  interferes. They're chosen greedily, and aren't always the best.
- A fault that gets power trips its breaker at once, and the readings and calls describe it truly.
- Opening a switch is never refused. That's also checked at each trip.
- After random moves by a trainee, taking the advice still ends the storm.
- The town's own tables, and their few helpers such as which sections a switch touches. The claims
  share those with the code, so a test compares who has power with a separate search.
- All that the page draws and says, which the page tests read back.

## What the brief left open

- Each section draws a fixed load, and a line's limit is that of the switch on it. Substations never
  fail.
- A remote step takes a minute, though an order's first is immediate. A crew drives a block a
  minute, and takes 3 minutes at a switch, 8 to patrol and 30 to 80 to repair.
- A crew counts as working from when it arrives to patrol until it leaves. Its section only has to
  be dead, and the interlock keeps it so.
- You may close a switch onto a suspect section by hand, after a warning. If the fault is there, the
  circuit that fed it trips.
- A fault on a dead line is hidden until it's patrolled or energized, so even a proposal can run
  into one.
- What's left of an order is checked before each step. If the storm has made it unsafe or useless,
  it stops and says why.
- A shift ends when the storm has passed, every fault is repaired and everyone has power, or else at
  06:00. Borrowed sections needn't be handed back.
- Best tallies are saved in the browser. A shift that's under way is lost on a reload.

## The code

- site/src/rules has the network, the interlock, the planner and the simulation, with no page in
  them.
- site/src/desk.stet has the page's state. The views are in site/src/map and site/src/panels.

It uses Stet's look, zoomable, data_table, dialog, toasts, tooltips, shortcuts and icons. It leaves
out panes, since the map and the desk have to stack on a phone, and tabs, since an operator needs
the faults, the switching and the log together. Stet has no part for charts, so the debrief's is
plain SVG.
