# Notes
No question about the spec is open. README.md explains the words that are used here.

## Rules that must always hold
1. No transfer, and no step that's offered to the crew, puts batches that are marked incompatible into
   one compartment, even as leftovers.
2. Every planned delivery meets its order's sulfur limit after mixing.
3. Fuel below the pump's reach is never promised, and no compartment is overfilled.
4. A transfer between compartments leaves the total kilograms unchanged.
5. Every step that's offered leaves the two sides within the operator's balance limit.
6. A compartment's fuel is offered as a batch only if there's at least as much of that batch in it
   as the pump could reach of the rest.
7. While an order is on a plan, its remaining steps add up to exactly what it's still owed. It's never
   `delivered` while it's short by more than its tolerance, and never carried out twice.
8. A step is booked to the barge and its order once, at its latest amount, however often it's amended.
   An amendment that's refused changes nothing.
9. A reported step that broke a rule says so.
10. Once an amendment has changed another plan's steps, that plan offers none, and books none without a
    meter reading.
11. Only a cleaning ends a trace, except one that a corrected measurement alone had added.
12. After a correction, the compartment and the barge's total are as if only the right measurement had
    been entered.
13. Measurements that name no batch and correct nothing, however wrong, never raise the share of the batch
    that a compartment goes by, beyond a kilogram of rounding.
14. When loads or transfers came short and are measured before fuel is drawn or sampled, the books keep
    all of the leftover's sulfur.

## Other rules that a user would notice
### Barges and orders
- Center compartments count for neither side, and trim and lever arms aren't modeled.
- A barge that's out of balance gets no new plan. A transfer is allowed if it leans no further that way,
  and doesn't pass the limit on the other side. If the pump can't reach the excess, it takes a cleaning
  or a wider limit.
- A compartment or an order has at most 100,000 t. A barge's compartments can't be changed later.
- The terminal's stock of a batch isn't tracked.
- An order may have a limit that's below its batch's sulfur, since a cleaner leftover can make up for it.

### Which batch the fuel is
- A mark, or a measurement that names a batch, is accepted even if it shows that incompatible batches
  share a compartment. That compartment is quarantined: no transfer or offered step pumps it until it's
  cleaned. A ship may still be served from two compartments that are incompatible with each other.
- A transfer changes which batch a compartment goes by only if it brings at least as much as the pump
  could already reach there. When a load or a transfer changes it, all that was there counts as other batches.
- Rule 6 doesn't count what's below the pump's reach, so a 500 kg order that's loaded on a 2,000 kg leftover
  is four fifths leftover. If other batches outweigh the fuel, the outlook says how much to add.
- A measurement that names another batch counts all of the fuel as that batch. One that names the batch
  that the compartment goes by counts just the fuel that the books don't explain as that batch.
- Fuel that's found with no batch named, once the books have run empty, is the last mix that they had.
  After a load that's measured as 0 kg, that's the leftover. In a clean compartment it gets `needs_batch`.
- For the batches' shares, what a measurement finds missing comes off the loads of the batch that the fuel
  goes by, even if they had meter readings. Once fuel has been drawn or sampled, or has come to go by another
  batch, it comes off the whole mix.

### Sulfur
- Sulfur is rounded up, to a milligram on the books and to a whole ppm in replies.
- Without a sample, a measurement that finds more fuel than the books have, or names another batch, takes
  the higher sulfur of the mix and that batch. If the books had no fuel there, it takes the highest of the
  last mix and any batch that the compartment has held since it was cleaned. The extra sulfur goes first to
  the loads and transfers that may have come short, up to that ppm, and only then to the leftover.
- A surplus that's measured after a load or a transfer may be a misreading. So if the next measurement finds
  less, the surplus comes off first, as more of the cleanest of them. That errs high, and `corrects` doesn't.
- Raising a batch's sulfur raises every compartment with a trace of it by the same ppm, with no line in the
  logbook. The rise outlasts a correction or an amendment, and lowering the batch changes no compartment. A rise
  that would take a load or a transfer past 1,000,000 ppm stops there, so a later shortfall may leave more sulfur.

### Measurements
- A measurement is accepted even if it leaves the barge out of balance, but not if it's over the
  compartment's capacity.
- Sulfur that a mistaken measurement raised takes a correction of that line, or a sample once it's too late
  for that.
- A correction's refusals come in the order `not_correctable`, `over_capacity`, `needs_batch`. It needs a
  batch if it finds fuel, and the compartment would go by another batch, or by none, without the mistaken
  line. If that line is itself a correction, the lines that it replaced don't count.

### Plans
- A plan has no transfers. Of the plans that it finds, the search prefers those that use fuel aboard, mix
  less, use fewer compartments and stay level. It needn't have the fewest steps.
- Other batches count as a cargo to spare even in fuel that goes by the ordered batch.
- An order is on one open plan at most, and can't be canceled until that plan is, or has no steps left for it.
  Canceling the plan leaves it `delivered` if it's within its tolerance, and otherwise `open`.
- A stale plan is open again once what made it stale is put right, unless that's `order_changed`.
- `margin_too_wide` comes before `out_of_balance`. If it's the margin that leaves an order no room, the
  refusal is `too_little_room`. The outlook doesn't count a margin.
- The fuel that's loaded for a margin dilutes and outweighs a leftover as any other does. But the margin
  keeps none in hand for that, so a small difference makes a plan stale if a load only just does either.

### Reports and amendments
- A report whose body has anything but `kg` gets 400, so that a misspelled reading isn't booked as planned.
- A delivery counts toward its order whatever it breached, even if it was the wrong batch.
- A step's figures and breaches go by the books, limits and marks at the time of its report, even when it's
  amended. It's `out_of_balance` if it ends outside the limit, even if it brought the barge nearer to level.
- An amendment changes no other step's breaches. So if another plan has made up the mistaken shortfall
  meanwhile, only the order's `delivered_kg` shows that the ship got too much. A remaining step that it
  changes has the new amount as its `planned_kg`.
- An amendment of a step that the plan doesn't have gets `not_correctable`. One that repeats the amount is
  accepted, and has its line in the logbook.

### What older builds saved
- Fuel from before the migration `record_foreign_fuel` is taken to be all the batch that it goes by. So is
  the last mix of a compartment that ran empty before `record_foreign_share`.
- A measurement from before `record_unmeasured_fuel` can't be corrected, and a step that was reported before
  `record_reported_step` can't be amended.
- Of what was booked before `record_intakes`, only loads of the batch that the fuel goes by can turn out
  short, at the sulfur that the batch had then. The rest counts as leftover.
- A plan that an amendment changed before `record_changed_order` isn't stale for that.
