# Notes

## Open questions about the spec
- **What if an amendment drops the last step that another plan has left?** That plan is `done`, as any with no
  steps left is, and isn't stale. So if its crew was pumping that step, their report gets `plan_not_open`.
- **How much of another batch is a cargo, and not "little"?** More than a twentieth of the compartment's capacity
  within the pump's reach, or more than 10 t. That counts other batches in fuel that goes by the ordered one too.
- **What if a measurement finds too much after a load or a transfer, and the next finds less?** The surplus may
  have been a misreading, so it comes off first, as more of the cleanest of them. Taking it off the whole mix
  would hide some of the leftover's sulfur. This errs high, so a misreading is best mended with `corrects`.
- **What if an amended step's order has been canceled?** It's `delivered` if the amount brings it within
  its tolerance, and otherwise `canceled`, however often it's amended. It's never `open` again.
- **What if two batches turn out to be incompatible when they already share a compartment?** A late
  mark, or a measurement that names a batch, reports a fact, and refusing it would hide the danger.
  So it's accepted, and the compartment is quarantined: nothing is pumped in or out until the crew
  records a cleaning.
- **When does a leftover stop counting?** Only at a cleaning. A compartment keeps a trace of every
  batch that it has held since, even if it's pumped dry or measured as empty.
- **Who chooses an order's batch?** The scheduler does, and the service chooses the compartments.
  The terminal's stock of a batch isn't tracked.
- **What is balance?** The difference in kilograms between the fuel to port and to starboard. Center
  compartments count for neither side, and trim and lever arms aren't modeled.
- **What do crews measure?** Kilograms. Turning a sounding into a mass is left to them.

## Rules that must always hold
1. No transfer, and no step that's offered to the crew, puts batches that are marked incompatible into
   one compartment, even as leftovers.
2. Every planned delivery meets its order's sulfur limit after mixing.
3. Fuel below the pump's reach is never promised, and no compartment is overfilled.
4. A transfer between compartments leaves the total kilograms unchanged.
5. Every step that's offered leaves the two sides within the operator's balance limit.
6. A ship is planned exactly what it's still owed, and no order or step is carried out twice.
7. A compartment's fuel is offered as a batch only if there's at least as much of that batch in it
   as the pump could reach of the rest.
8. Measurements that name no batch and correct nothing, however wrong, never raise the share of the batch
   that a compartment goes by, beyond a kilogram of rounding.
9. After a correction, the compartment and the barge's total are as if only the right measurement had
   been entered.
10. Only a cleaning ends a trace, except one that a corrected measurement alone had added.
11. The barge and the order are booked at a step's latest amount, once, however often it's amended.
12. A step that's offered to the crew keeps every rule, and a reported step that broke one says so.
13. An order is never `delivered` while it's short by more than its tolerance. While it's on a plan, its
    remaining steps add up to what it's owed.
14. An amendment that's refused changes nothing.
15. When loads or transfers came short and are measured before fuel is drawn or sampled, the books keep
    all of the leftover's sulfur.
16. Once an amendment has changed another plan's steps, that plan offers none, and books none without a meter
    reading.

## Other rules that a user would notice
- Rule 7 is the only limit on how much of a delivery may be a leftover, and it doesn't count what's below
  the pump's reach. So a 500 kg order that's loaded on a 2,000 kg leftover is four fifths leftover.
- Incompatibility stops at the barge's compartments. A ship may be served from two whose leftovers are
  incompatible with each other.
- Sulfur is rounded up, to a milligram on the books and to a whole ppm in replies.
- A measurement is accepted even if it leaves the barge out of balance, but not if it's over the
  compartment's capacity. One that finds fuel in a clean compartment has to name its batch.
- Without a sample, a measurement that finds more fuel than the books have, or names another batch,
  takes the higher sulfur of the mix and that batch. If the books had no fuel there, it takes the
  highest of the last mix and any batch that the compartment has held since it was cleaned.
- Raising a batch's sulfur raises every compartment with a trace of it by the same ppm, with no line
  in the logbook. Lowering it changes none, and undoes no rise. A crew's sample settles either. A rise that
  would take a load or a transfer past 1,000,000 ppm stops there, so a later shortfall may leave more sulfur.
- A compartment's fuel goes by the batch that was last loaded or named in a measurement. A transfer
  changes that only if it brings at least as much as the pump could already reach there.
- Fuel that other batches outweigh, after transfers or a load that was cut short, isn't delivered
  until enough of its batch is added. The outlook says how much. When a compartment is renamed by a
  load or a transfer, all that was there counts as other batches.
- If a measurement names no batch, fuel that the books don't explain is more of the same mix, with the
  same share of other batches. If the books had run empty, it's the last mix that they had. After a load
  that's measured as 0 kg, that's the leftover, since what's missing comes off the load first.
- A measurement that names another batch counts all of the fuel as that batch. One that names the batch
  that the compartment goes by counts just the fuel that the books don't explain as that batch.
- Fuel that was aboard before the books counted other batches is taken to be all the batch it goes by.
  So is the last mix of a compartment that ran empty before the books kept that.
- A barge that's out of balance gets no new plan. A transfer is allowed if it leans no further that way,
  and doesn't pass the limit on the other side. If the pump can't reach the excess, it takes a cleaning
  or a wider limit.
- A plan has no transfers, and keeps the ships in the order that the scheduler gave. Of the plans that
  it finds, it prefers those that use fuel aboard, mix less, use fewer compartments and stay level.
  It needn't have the fewest steps, and the bounded search is enough, though it can miss a plan.
- A barge has one open plan at a time, and an order is on one at most. An order that's on a plan can't
  be canceled until that plan is, or has no steps left for it.
- A stale plan is open again if what made it stale is corrected, unless that's `order_changed`. Sulfur that a
  mistaken measurement raised takes a correction of that line, or a sample once it's too late for that.
- A measurement that was entered before the service had corrections can't be corrected.
- A correction's refusals come in the order `not_correctable`, `over_capacity`, `needs_batch`. It needs a
  batch if it finds fuel, and the compartment would go by another batch, or by none, without the mistaken
  line. If that line is itself a correction, the lines that it replaced don't count.
- For the batches' shares, what a measurement finds missing comes off the loads of the batch that the fuel goes
  by, even if they had meter readings. Once fuel has been drawn, sampled or renamed, it's taken off the whole mix.
- When a measurement takes fuel for a dirtier batch, the extra sulfur goes to the loads and transfers that may
  have come short, up to that batch's ppm, and only then to the leftover.
- Of what was booked before the migration `record_intakes`, only loads of the batch that the fuel goes by can
  turn out short, at the sulfur that the batch had then. The rest counts as leftover.
- A step's figures and breaches go by the books, limits and marks at the time of its report, even when it's
  amended. It's `out_of_balance` if it ends outside the limit, even if it brought the barge nearer to level.
- A step that another plan's amendment changed has its new amount as its `planned_kg`. A plan that was changed so
  before the migration `record_changed_order` isn't stale for that.
- An amendment changes no other step's breaches. So if another plan has made up the mistaken shortfall
  meanwhile, only the order's `delivered_kg` shows that the ship got too much.
- A rise in a batch's sulfur since a report still counts in the compartment once the step is amended.
- An amendment of a step that the plan doesn't have gets `not_correctable`. One that repeats the amount is
  accepted, and has its line in the logbook.
- Canceling a plan closes an order that's within its tolerance. Any other is `open` again.
- A delivery counts toward its order whatever it breached, even if it was the wrong batch.
- A report whose body has anything but `kg` gets 400, so that a misspelled reading isn't booked as planned.
- `margin_too_wide` comes before `out_of_balance`. If it's the margin that leaves an order no room, the
  refusal is `too_little_room`. The outlook doesn't count a margin.
- A margin covers only balance, room and the reach of what's loaded. So a small difference still makes a
  plan stale if it drains a compartment that it didn't load, or if a load only just dilutes or outweighs
  its leftover.
- The fuel that's loaded for a margin dilutes and outweighs a leftover as any other does.
- An order may have a limit that's below its batch's sulfur, since a cleaner leftover can make up for it.
- A compartment or an order has at most 100,000 t. A barge's compartments can't be changed later.
