# Reviews

## 2027-01-09, after amendments were added (fc24222)
One bug, and some gaps for the owner to decide. Below, batch M has 900 ppm, V has 4,000 and H has 30,000.
Compartments are in the center, hold 400,000 kg and have 2,000 kg unpumpable.

**Tried,** all over HTTP against the running server:
- About 1,200 random shifts on two barges, with 2,300 plans and 4,300 amendments among readings,
  cancellations, transfers, corrections, marks and changes of sulfur. Each offered step was replayed, and each
  order was added up from its steps. Nothing disagreed, and no request got a 5xx.
- Misspelled, repeated and huge fields, odd names, strangers, wrong roles and repeated idempotency keys.
- Ten callers at once on one order, and a `kill -9` amid amendments, followed by a restart.
- 40 compartments with 50 orders (under 5 s, or 9 s for eight at once), and 1,902 steps with 10,000 marks (2 s).
- The gaps that README.md and NOTES.md name. I didn't try a database that an older build wrote.

### Bug: after a large transfer, a load that came short hides its leftover, and a ship gets too much sulfur
**Input.** A barge has two compartments.
1. Measure compartment 1 as 2,000 kg of H, and compartment 2 as 100,000 kg of V.
2. Plan an order for 50,000 kg of M, with a limit of 5,000. Report step 1, which loads 50,000 kg into
   compartment 1. Only 5,000 kg really came aboard.
3. Transfer 50,000 kg from 2 to 1, and then measure 1 with `{"kg": 57000}`.
4. Cancel the plan. Plan an order for 50,000 kg of V, with a limit of 3,500 and `"may_load": false`.

**Right answer.** Compartment 1 has 2,000 kg of H, 5,000 of M and 50,000 of V, which is 4,641 ppm, so the
order is refused. NOTES.md says that what's missing after a load comes off that load, "so all of the leftover is
still there", until fuel has been drawn or sampled. Neither has happened here. README.md, as reviewed, said that
a transfer into the compartment keeps that count. The program does give 4,641 ppm if the transfer is 49,999 kg
and the measurement 56,999, or if the crew measures before the transfer as well.

**What it did.** It showed 2,991 ppm, which is cleaner than the V that makes up seven eighths of the fuel. It
planned the delivery, and booked it with no breach. That's against SPEC.md's "every planned delivery meets its
order's sulfur limit after mixing". It's the same if step 1 has a meter reading of 50,000.

A measurement that names another batch does likewise. After step 2, measure 1 as 52,000 kg of V, and then as
7,000 kg. The books say 4,000 ppm, where a short load leaves 9,215.

### For the owner to decide
Each of these follows the written rules, and I saw each happen. The worst are first.
1. **A cleaning of the wrong compartment can't be taken back.** One request with no body wipes 300,000 kg of H
   and its trace, and `corrects` gets `not_correctable`. A batch that's incompatible with H is then planned
   into it. Measuring the fuel again brings back only the batch that's named, and not its leftover's trace or
   sulfur. Should a cleaning be correctable, or refused while the pump can reach fuel?
2. **A plan that was made from a mistyped shortfall goes on after the amendment.** An order for 298,000 kg is
   reported as 29,770, planned on a second barge, and amended to 297,700. The second plan stays `open`, and
   loads 270,230 kg to deliver 300. If it had already been pumped, the order has 565,930 kg, and no step shows
   `wrong_amount`. Should such a plan go stale, and such an order be flagged?
3. **Measuring ends the chance to amend, and then nothing mends the order.** Report 29,770 for 297,700, and
   measure the compartment, which is how a crew may first notice the slip. The order stays `open` with
   29,770 kg for good, and can only be canceled or planned again.
4. **Fuel that's found is never taken for a leftover or a transfer that was booked too low.** Measure 2,000 kg
   of H as 0, load 52,000 kg of M, and measure 54,000. The books say 900 ppm for fuel that has 1,978, and a
   delivery with a limit of 1,000 is offered. Or enter a transfer of 50,000 kg of H onto 100,000 of M as 10,000,
   and measure both compartments. The books say 3,546 ppm for 10,600, and offer it within a limit of 5,000.
5. **Measuring before reporting books a load twice, with no warning.** 102,000 kg aboard became 202,000, and the
   plan stayed `open`. README.md warns crews, but the service doesn't.
6. **A mistyped `batch_id` renames a whole cargo.** 300,000 kg of V that's measured as M, with no change in
   kilograms, is planned to a ship as M.
7. **A mistyped batch sulfur sticks, and the logbook doesn't show it.** After 900, 9,000 and 900 again, the
   compartment stays at 9,000 ppm until it's sampled.
