# Reviews
Each describes the code of its day. The four bugs below have since been fixed. So have gaps 1, 2, 3 and 7 of the
second look, and the open plan in gap 2 of the first review. The other gaps remain.

## 2027-01-09, a second look at the same code (e2139b1)
Three more bugs, and more gaps. The batches and compartments are as in the review below, unless a case gives
their sides. That review's bug is still to be fixed, and it's worse than these, since it understates sulfur.

**Tried,** all over HTTP, where that review didn't look:
- Which compartments the planner chooses when another batch is aboard. That found bug 1.
- 1,500 made-up trips that have a plan, on 2 to 11 compartments, most with a margin. Nine got `no_plan_found`,
  six of them 95% full, and none got a 5xx.
- A batch's sulfur that changes between a load and its measurement. That found bug 2.
- Databases that each of the five earlier tickets' builds wrote, and one that went through them all. Barges,
  plans, orders and logbooks read the same after the upgrade, and work went on with no 5xx.
- Two copies of the server on one database, with 16 crews and a changing sulfur. Every order added up.
- Database connections that were cut amid 600 transfers with idempotency keys. Each was booked once.
- Paging through 4,600 orders, a new sulfur for 2,000 compartments, and 40 compartments with 1,500 traces each
  (10 s to answer `too_many_steps`, and under 1 s otherwise).

### Bug 1: a plan loads on top of another batch's cargo, while clean compartments stay empty
**Input.** A barge has a balance limit of 20,000 kg, and four compartments: port, starboard, port, starboard.
1. Measure 1 and 2 as 100,000 kg of V each. Leave 3 and 4 clean and empty.
2. Plan an order for 400,000 kg of M, with a limit of 5,000.

**Right answer.** Load 202,000 kg into each of 3 and 4. The ship gets M at 900 ppm, and the V is untouched.
NOTES.md says that the planner prefers plans that mix less. It does give this plan if the V is in 3 and 4
instead, or the order's limit is 1,000, or the balance limit is 100,000.

**What it did.** It loaded 102,000 kg of M onto each cargo of V, and left 3 and 4 empty. The ship got 2,435 ppm,
and 198,000 of its 400,000 kg were V. No step had a breach. An order for the V, which could be planned before,
then got `no_compartment`. A margin of 1,000 doesn't help, and an order for H likewise spoils 200,000 kg of M.

The plan keeps rule 7, and NOTES.md only promises a preference among the plans that are found. I count it anyway,
since no owner would give up a cargo with an empty pair to hand, and it isn't rare. It happened on 75 of 160 such
trips, with four or six compartments, cargoes of 20 to 150 t, orders of 100 to 600 t and balance limits of 5 to 50 t.

### Bug 2: once a batch's sulfur is lowered, a short load makes its fuel dirtier than it ever was
**Input.** A barge has one clean compartment, and batch X has 5,000 ppm.
1. Plan an order for 298,000 kg of X, with a limit of 5,000 and a margin of 1,000. Report the load of 301,000 kg.
2. Lower X's sulfur to 4,800, and then measure the compartment as 300,500 kg.

**Right answer.** At most 5,000 ppm, and the plan stays open. Nothing but X has been in the compartment, and
NOTES.md says that lowering a batch's sulfur changes none. It does give that if the crew measures first.

**What it did.** It showed 5,001 ppm, and the plan went stale with `over_sulfur_limit`. Reporting the delivery
with its reading booked that breach against fuel that met the limit. The error grows with the shortfall. Load
300,000 kg of a batch that was mistyped as 9,000 ppm, mend that to 900, and measure 30,000 kg: it shows 81,900 ppm.
It errs on the safe side.

### Bug 3: a barge's list of plans calls a stale plan `open`
**Input.** Measure 2,000 kg of H, plan 298,000 kg of M on top of it, and mark the two incompatible.

**Right answer.** `GET /barges/:id/plans` says `stale`, as `GET /plans/:id` does. README.md says that a plan is
checked again whenever it's read, and makes no exception for the list.

**What it did.** The list said `"status": "open"`. It shows no steps, so nothing unsafe is offered, but a
scheduler who watches it won't see that a plan has to be replaced.

### For the owner to decide
I saw each of these happen. The worst are first.
1. **An amendment can change a step while another crew is pumping it.** An order for 298,000 kg is reported as
   29,770, and a second barge's crew is shown a step of 268,230. The first report is amended to 297,700. The
   second crew reports without `kg`, and is booked 300 kg with no breach. Should that report be refused?
2. **A transfer that was entered too high hides the leftover under it.** Enter 100,000 kg of M onto 2,000 of H
   when 10,000 moved, and measure both compartments. The books say 1,471 ppm for 5,750, and offer it within a
   limit of 1,500. Unlike a load, a transfer can't be amended.
3. **So does a short load, once another batch is loaded on it.** Book 50,000 kg of M onto 2,000 of H when 5,000
   came, cancel the plan, load 150,000 of V, and measure 157,000. The books say 3,491 ppm for 4,233.
4. **A scheduler's cancellation loses a delivery that's under way.** The crew's reading gets `plan_not_open`.
   A measurement mends the compartment, but the order is planned again in full. README.md tells crews to report
   first, but they don't choose when a plan is canceled.
5. **Names in a query are ignored if they're unknown.** `POST …/done?kg=5000` booked the planned 102,000 kg. An
   outlook with `max_sulfur=` for `max_sulfur_ppm=` answers as if there were no limit.
6. **A step that was reported but never pumped can't be taken back.** It can only be amended to 1 kg, and a
   load's trace stays until a cleaning.
7. **A rise in a leftover's sulfur is multiplied by a short load.** Load 298,000 kg of M onto 2,000 of H, raise H
   to 31,000, and measure 30,000 kg. The books say 12,840 ppm for 2,907. It errs on the safe side.

## 2027-01-09, after amendments were added (fc24222)
One bug, and some gaps for the owner to decide. Below, batch M has 900 ppm, V has 4,000 and H has 30,000.
Compartments are in the center, hold 400,000 kg and have 2,000 kg unpumpable.

**Tried,** all over HTTP against the running server:
- About 1,200 random shifts on two barges, with 2,300 plans and 4,300 amendments among readings,
  cancellations, transfers, corrections, marks and changes of sulfur. Each offered step was replayed, and each
  order was added up from its steps. Nothing disagreed, and no request got a 5xx.
- Misspelled, repeated and huge fields, odd names, strangers, wrong roles and repeated idempotency keys.
- Ten callers at once on one order, and a `kill -9` amid amendments, followed by a restart.
- 40 compartments with 50 orders (under 5 s, or 9 s for eight at once), and 1,902 steps with 10,000 marks (2 s).
- The gaps that README.md and NOTES.md name. I didn't try a database that an older build wrote.

### Bug: after a large transfer, a load that came short hides its leftover, and a ship gets too much sulfur
**Input.** A barge has two compartments.
1. Measure compartment 1 as 2,000 kg of H, and compartment 2 as 100,000 kg of V.
2. Plan an order for 50,000 kg of M, with a limit of 5,000. Report step 1, which loads 50,000 kg into
   compartment 1. Only 5,000 kg really came aboard.
3. Transfer 50,000 kg from 2 to 1, and then measure 1 with `{"kg": 57000}`.
4. Cancel the plan. Plan an order for 50,000 kg of V, with a limit of 3,500 and `"may_load": false`.

**Right answer.** Compartment 1 has 2,000 kg of H, 5,000 of M and 50,000 of V, which is 4,641 ppm, so the
order is refused. NOTES.md says that what's missing after a load comes off that load, "so all of the leftover is
still there", until fuel has been drawn or sampled. Neither has happened here. README.md, as reviewed, said that
a transfer into the compartment keeps that count. The program does give 4,641 ppm if the transfer is 49,999 kg
and the measurement 56,999, or if the crew measures before the transfer as well.

**What it did.** It showed 2,991 ppm, which is cleaner than the V that makes up seven eighths of the fuel. It
planned the delivery, and booked it with no breach. That's against SPEC.md's "every planned delivery meets its
order's sulfur limit after mixing". It's the same if step 1 has a meter reading of 50,000.

A measurement that names another batch does likewise. After step 2, measure 1 as 52,000 kg of V, and then as
7,000 kg. The books say 4,000 ppm, where a short load leaves 9,215.

### For the owner to decide
Each of these follows the written rules, and I saw each happen. The worst are first.
1. **A cleaning of the wrong compartment can't be taken back.** One request with no body wipes 300,000 kg of H
   and its trace, and `corrects` gets `not_correctable`. A batch that's incompatible with H is then planned
   into it. Measuring the fuel again brings back only the batch that's named, and not its leftover's trace or
   sulfur. Should a cleaning be correctable, or refused while the pump can reach fuel?
2. **A plan that was made from a mistyped shortfall goes on after the amendment.** An order for 298,000 kg is
   reported as 29,770, planned on a second barge, and amended to 297,700. The second plan stays `open`, and
   loads 270,230 kg to deliver 300. If it had already been pumped, the order has 565,930 kg, and no step shows
   `wrong_amount`. Should such a plan go stale, and such an order be flagged?
3. **Measuring ends the chance to amend, and then nothing mends the order.** Report 29,770 for 297,700, and
   measure the compartment, which is how a crew may first notice the slip. The order stays `open` with
   29,770 kg for good, and can only be canceled or planned again.
4. **Fuel that's found is never taken for a leftover or a transfer that was booked too low.** Measure 2,000 kg
   of H as 0, load 52,000 kg of M, and measure 54,000. The books say 900 ppm for fuel that has 1,978, and a
   delivery with a limit of 1,000 is offered. Or enter a transfer of 50,000 kg of H onto 100,000 of M as 10,000,
   and measure both compartments. The books say 3,546 ppm for 10,600, and offer it within a limit of 5,000.
5. **Measuring before reporting books a load twice, with no warning.** 102,000 kg aboard became 202,000, and the
   plan stayed `open`. README.md warns crews, but the service doesn't.
6. **A mistyped `batch_id` renames a whole cargo.** 300,000 kg of V that's measured as M, with no change in
   kilograms, is planned to a ship as M.
7. **A mistyped batch sulfur sticks, and the logbook doesn't show it.** After 900, 9,000 and 900 again, the
   compartment stays at 9,000 ppm until it's sampled.
