# Reviews

## 2027-01-09, at 0ba49f3

**No bug was found.**

### What was tried

- Six shifts of random written orders, proposals, hand switching, crews and back-outs in Chromium.
  After each move, the page's log and tally matched the rules run outside it, and its count of lit
  sections matched a separate search.
- 400 more such shifts on the rules alone, each then left to the coach's advice, and 1,500
  Unforecast storms played by both made-up operators. All ended with the lights on, and the veteran
  was never behind waiting for the repairs.
- On the built page: Gale warning and The great storm by the coach, which matched the veteran;
  backing out of a 200-step order, and across 06:00; double clicks and double taps; reordering and
  overwriting a draft; a phone, upright and on its side; and storage that's full or cut short.

### For the owner to decide

README.md allows each of these, but each could hurt a trainee. All are in First squall, and were
seen on the page. Backing out gives no warning of any, and the first order is gone by then.

1. **Backing out can black out customers who had power before the order began, and leave them
   dark.** At 18:01 run Open Q4, Close T4, Open Q3. Quarry trips at 18:03, but the 600 beyond Q4
   stay lit from Mill. Back out at 18:06. T4 opens, Q4 closes onto a dead line, and the log says
   that 600 are still dark. The ticket lets it cut off those whom the order brought back, and these
   count, since the order had dropped them for a minute. A written order would stop before such a
   cut. Should a back-out?
2. **A later step that's locked out stops it before earlier ones that would relight people.** At
   18:06 run Open M5, Open H4, Open Q4, Open Q3, and send a crew to Ferry Road. Back out at 18:14.
   It stops at once, naming Close M5, and no switch moves. Close Q4 and Close H4 come first and are
   safe, and H4 would have brought back 820. Harbor does get a proposal. Should it go as far as it
   safely can?
3. **It stops if anyone else has since been fed through one of its switches.** By hand, open M5 at
   18:01 and M2 at 18:02. At 18:06 run Close M2, Open Q3, and order M5 closed. Back out at 18:08.
   It stops with “Open M2” would now cut off Ferry Road too, and M2 stays closed. This reads the
   ticket's "may cut off those whom the first order brought back" as "and nobody else". Is that
   meant?
4. **Its closing can meet a hidden fault, and so cut off others after all.** At 18:01 run Open Q2,
   Open Q3, and back out at 18:04. Q2 closes onto the fault that struck at 18:03, and Quarry trips,
   taking 470 whom the order never touched. That's settled for proposals. Is it for a back-out too?

### What README.md called proved

In a copy, these four slips were made together, and `stet prove` still passed all 208 claims. So
README.md's words are narrowed in the next commit. The program has none of these slips.

- Every order lists its steps backward.
- Every step opens Q1, in place of working its own switch.
- A draft says "already in position" of just the steps that aren't.
- The veteran is offered only the proposals that wait for a repair.

## 2027-01-09, at 0d7f797

**No bug was found.** The last review looked mostly at backing out, so this one looked at
hand-backs, the coach, crews that several orders want, and the rest of the page.

### What was tried

- 60,000 more Unforecast storms, played by both made-up operators on the rules alone. All ended with
  the lights on. The veteran was behind waiting for the repairs in three (seeds 10603, 25032 and
  52182).
- 6,000 towns scrambled by up to 70 random hand switchings, and then left to the coach. Proposals
  that were run undisturbed had the time, count and switches that they promised. None of 1,363
  hand-backs opened a tie that it could do without, and the coach was never stuck.
- On the built page in Chromium: the Tab order, shortcuts with nothing focused or with Ctrl held,
  held keys, what a second click would land on at six window sizes, picking on a zoomed map,
  scrolling by touch over the map, leaving during a preview, sorting the fault report, and trying an
  Unforecast storm again.

### For the owner to decide

README.md allows both of these, but each could hurt a trainee who trusts the coach.

1. **A hand-back that's waiting for a crew hides a circuit's proposals, however much they'd bring
   back.** Follow the coach in the Unforecast storm with seed 2971. The hand-back that it advises at
   19:34 is waiting for a free crew to open A1 from 19:47 to 20:29. Abbey's fault was repaired at
   19:46, and Close AB, Close A4 would bring back 1,460 in a minute. But Abbey has no proposal until
   20:40, and the coach says to wait. Cancel the hand-back at 19:50, and the proposal appears, saving
   86,970 customer minutes. This was seen on the page, in a copy with just its seed fixed. A
   restoration that's waiting for a crew lets a remote proposal through. Should a hand-back?
2. **The coach sends away the crew that a running order is about to need, without saying so.** In
   Gale warning at 18:06, run "730 back in 12 min", and then send the two crews that the coach asks
   for. The last 390 come back at 18:26, and not at 18:18. It does this to its own advice too: in 147
   of 3,000 Unforecast storms, an order that it had advised ran 25 minutes or more over its time. In
   seed 128, "470 back in 8 min" took 38, and a newer order got a crew while it waited. Should an
   order keep its claim on a crew?

### Noticed

A large phone on its side (915 × 412) gets the desktop's layout, which doesn't scroll. While a draft
is written in The great storm, the map is 121 px high, with 4 px switches, and the desk's cards share
115 px. At 844 × 390 the map and the desk stack, and the switches are 19 px.
