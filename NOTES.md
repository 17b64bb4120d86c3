# Notes

## Open questions about the spec
- **What if two batches turn out to be incompatible when they already share a compartment?** A late
  mark, or a measurement that names a batch, reports a fact, and refusing it would hide the danger.
  So it's accepted, and the compartment is quarantined: nothing is pumped in or out until the crew
  records a cleaning.
- **When does a leftover stop counting?** Only at a cleaning. A compartment keeps a trace of every
  batch that it has held since, even if it's pumped dry or measured as empty.
- **Who chooses an order's batch?** The scheduler does, and the service chooses the compartments.
  The terminal's stock of a batch isn't tracked.
- **What is balance?** The difference in kilograms between the fuel to port and to starboard. Center
  compartments count for neither side, and trim and lever arms aren't modeled.
- **What do crews measure?** Kilograms. Turning a sounding into a mass is left to them.
- **Should a correction have to name its batch again?** It doesn't have to, and the mistaken line's name
  is undone. So if that line recorded a load made without a plan, a correction that gives only `kg`
  books the load as more of the old mix, with no trace of its batch.

## Rules that must always hold
1. Batches marked incompatible are never pumped into one compartment, even as leftovers.
2. Every planned delivery meets its order's sulfur limit after mixing.
3. Fuel below the pump's reach is never promised, and no compartment is overfilled.
4. A transfer between compartments leaves the total kilograms unchanged.
5. Every step of a pumping sequence leaves the two sides within the operator's balance limit.
6. A ship is planned exactly what it's still owed, and no order or step is carried out twice.
7. A compartment's fuel is delivered as a batch only if there's at least as much of that batch in it
   as the pump could reach of the rest.
8. Readings that name no batch and correct nothing, however wrong, never raise the share of the batch
   that a compartment goes by, beyond a kilogram of rounding.
9. After a correction, the compartment and the barge's total are as if only the right measurement had
   been entered.
10. Only a cleaning ends a trace, except one that a corrected measurement alone had added.

## Other rules that a user would notice
- Rule 7 is the only limit on how much of a delivery may be a leftover, and it doesn't count what's below
  the pump's reach. So a 500 kg order that's loaded on a 2,000 kg leftover is four fifths leftover.
- Incompatibility stops at the barge's compartments. A ship may be served from two whose leftovers are
  incompatible with each other.
- Sulfur is rounded up, to a milligram on the books and to a whole ppm in replies.
- A measurement is accepted even if it leaves the barge out of balance, but not if it's over the
  compartment's capacity. One that finds fuel in a clean compartment has to name its batch.
- Without a sample, a measurement that finds more fuel than the books have, or names another batch,
  takes the higher sulfur of the mix and that batch. If the books had no fuel there, it takes the
  highest of the last mix and any batch that the compartment has held since it was cleaned.
- Raising a batch's sulfur raises every compartment with a trace of it by the same ppm, with no line
  in the logbook. Lowering it changes none, and undoes no rise. A crew's sample settles either.
- A compartment's fuel goes by the batch that was last loaded or named in a measurement. A transfer
  changes that only if it brings at least as much as the pump could already reach there.
- Fuel that other batches outweigh, after transfers or a load that was cut short, isn't delivered
  until enough of its batch is added. The outlook says how much. When a compartment is renamed by a
  load or a transfer, all that was there counts as other batches.
- If a measurement names no batch, fuel that the books don't explain is more of the same mix, with the
  same share of other batches. If the books had run empty, it's the last mix that they had. After a load
  that's measured as 0 kg, that's the leftover, since what's missing comes off the load first.
- A measurement that names another batch counts all of the fuel as that batch. One that names the batch
  that the compartment goes by counts just the fuel that the books don't explain as that batch.
- Fuel that was aboard before the books counted other batches is taken to be all the batch it goes by.
  So is the last mix of a compartment that ran empty before the books kept that.
- A barge that's out of balance gets no new plan. A transfer is allowed if it leans no further that way,
  and doesn't pass the limit on the other side. If the pump can't reach the excess, it takes a cleaning
  or a wider limit.
- A plan has no transfers, and keeps the ships in the order that the scheduler gave. Of the plans that
  it finds, it prefers those that use fuel aboard, mix less, use fewer compartments and stay level.
  It needn't have the fewest steps, and the bounded search is enough, though it can miss a plan.
- A barge has one open plan at a time, and an order is on one at most. An order that's on a plan can't
  be canceled until that plan is.
- A stale plan is open again if what made it stale is corrected. Sulfur that a mistaken measurement raised
  takes a correction of that line, or a sample once it's too late for that.
- A measurement that was entered before the service had corrections can't be corrected.
- A correction that gives the wrong line gets `not_correctable`, even if it's also over capacity. If the
  mistaken line was a clean compartment's first, a correction that finds fuel has to name its batch again.
- A step is booked at its planned kilograms. If the real amount differed, the crew measures the
  compartment before any more is pumped out of it. What's missing after a load comes off all of that
  load's steps, so all of the leftover is still there. Once fuel has been drawn or sampled, it's taken off
  the whole mix.
- An order is credited with a step's planned kilograms too, and a stale plan's steps can't be reported.
  Crews should be able to report a step's real kilograms, even on a stale plan. That will have its own ticket.
- An order may have a limit that's below its batch's sulfur, since a cleaner leftover can make up for it.
- A compartment or an order has at most 100,000 t. A barge's compartments can't be changed later.
