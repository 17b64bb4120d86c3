# Fuel barge

An HTTP service on Postgres that tracks the fuel in each compartment of a refueling barge, and plans
loads and deliveries around leftovers, incompatible batches and balance.

## Running it
It needs Postgres 14 or later. `stet build` writes tmp/main, which creates its own tables in the
database that `DATABASE_URL` names. If that isn't set, kit/bin/with-database starts one to try it on.
`HOST` and `PORT` default to 127.0.0.1 and 8080. Stop any build from before the migration
`record_changed_order` before you start this one, since it doesn't keep all of the books up to date.

    export ADMIN_TOKEN=$(openssl rand -hex 16)
    stet build
    kit/bin/with-database tmp/main &

Once it's listening, this plans 60 t of gas oil on top of two leftovers of heavy fuel:

    api() { curl -s "127.0.0.1:8080$1" -H "Authorization: Bearer $ADMIN_TOKEN" --json "$2"; echo; }
    api /batches '{"name": "HFO 7", "sulfur_ppm": 30000}'
    api /batches '{"name": "MGO 12", "sulfur_ppm": 900}'
    api /barges '{"name": "Petrel", "balance_limit_kg": 20000, "compartments": [
      {"side": "port", "capacity_kg": 100000, "unpumpable_kg": 500},
      {"side": "starboard", "capacity_kg": 100000, "unpumpable_kg": 500}]}'
    api /barges/1/compartments/1/measurements '{"kg": 500, "batch_id": 1}'
    api /barges/1/compartments/2/measurements '{"kg": 500, "batch_id": 1}'
    api /orders '{"ship": "MV Tern", "batch_id": 2, "kg": 60000, "max_sulfur_ppm": 1500}'
    api /barges/1/plans '{"order_ids": [1]}'
    api /plans/1/steps/1/done ''

The plan has `loads` (30 t into each side, which mix to 1,378 ppm), `deliveries`, and six `steps`
that take the sides in turn, each with the imbalance that it leaves.

## Routes
Every route but `GET /healthz` needs a bearer token. `ADMIN_TOKEN` is an operator's, and an operator
may do everything. Amounts are whole kilograms, and sulfur is in ppm by mass, so 0.50% is 5000.
Compartments are numbered from 1. `imbalance_kg` is starboard less port.

| Role | Route | Body or query |
|-|-|-|
| operator | `POST /accounts` | `name`, `role` (`terminal`, `crew`, `scheduler` or `operator`) |
| operator | `POST /accounts/:id/token` | Returns a new token, and ends the last one |
| operator | `POST /barges` | `name`, `balance_limit_kg`, and up to 40 `compartments`, each with `side` (`port`, `center` or `starboard`), `capacity_kg` and `unpumpable_kg` |
| operator | `PUT /barges/:id/balance-limit` | `balance_limit_kg` |
| terminal | `POST /batches` | `name`, `sulfur_ppm` |
| terminal | `PUT /batches/:id/sulfur` | `sulfur_ppm` |
| terminal | `PUT` or `DELETE /batches/:id/incompatible/:other` | |
| crew | `POST /barges/:id/compartments/:number/measurements` | `kg`, and optionally `batch_id`, a sample's `sulfur_ppm` and `corrects` |
| crew | `POST /barges/:id/compartments/:number/cleanings` | Leaves it empty, with no traces |
| crew | `POST /barges/:id/transfers` | `from`, `to`, `kg` |
| crew | `POST /plans/:id/steps/:number/done` | Optionally `kg`, the meter's reading. Steps are done in order, and move the fuel on the books |
| crew | `PUT /plans/:id/steps/:number/kg` | `kg`, the right reading for the plan's last reported step |
| scheduler | `POST /orders` | `ship`, `batch_id`, `kg`, `max_sulfur_ppm`, and optionally `tolerance_kg`, which is less than `kg` |
| scheduler | `POST /barges/:id/plans` | Up to 50 `order_ids`, in the order of calling. With `"may_load": false`, it uses only the fuel aboard. `margin_kg` leaves room for pumps that miss their amounts |
| scheduler | `POST /orders/:id/cancel`, `POST /plans/:id/cancel` | |
| any | `GET /barges/:id/outlook` | `batch_id`, and optionally `max_sulfur_ppm`. Says what each leftover would do to that load |
| any | `GET /batches/:id`, `/barges/:id`, `/orders/:id`, `/plans/:id` | |
| any | `GET /batches`, `/barges`, `/orders`, `/barges/:id/plans`, `/barges/:id/logbook` | `limit`, and `after` with a page's `next`. Orders also take `status` |

A write that's repeated with the same `Idempotency-Key` header is done once. What the rules refuse
gets 409, with an `error` sentence and a `code`.

## Measurements
If a measurement names no batch, fuel that the books don't explain is more of the same mix. To record a
load that was made without a plan, give its `batch_id`. That name is taken on trust: nothing checks it,
and fuel that's named as a batch can be delivered as that batch.

Nobody can know which load or transfer came short. So for its sulfur, what a measurement finds missing comes
off the loads and transfers that the compartment has taken since it was last drawn from, sampled or cleaned,
cleanest first. Anything more comes off the whole mix, and the sulfur never falls without a sample.

A short load gets the same sulfur whether a batch's is raised or lowered just before its measurement or just
after. That's so unless the measurement has a sample or names another batch, which then counts as of that time.

**Fuel that's found is never put down to a leftover or a transfer that was entered too low.** If that's where it
came from, the books may have too little sulfur, so take a sample.

To mend a slip, measure again with `corrects`, the `id` of the mistaken line in the logbook.
- The books become what they'd be if only this measurement had been entered, now. The mistaken one's
  sample, its batch's name and any trace that only it added are undone. A rise in a batch's sulfur since
  then still counts.
- The line has to be that compartment's latest, and a measurement or a correction. Any other `id` gets
  `not_correctable`. Correcting a correction replaces it, and doesn't bring back the first mistake.
- If the mistaken line changed which batch the compartment goes by, a correction that finds fuel has to
  give a `batch_id`, or it gets `needs_batch`.
- A correction may be refused as any measurement may, and then nothing changes.
- The logbook keeps the mistaken line, and gains one with the event `corrected`.

## Plans
- A compartment takes one batch on a trip, and may serve several orders. An order may be split, and
  each part meets the order's sulfur limit by itself.
- A new plan never loads a compartment with more than is delivered from it, plus the fill up to the
  pump's reach and any margin. So no extra fuel is loaded just to dilute a leftover or to serve as ballast.
- Loading onto another batch's cargo is the last resort. The search first leaves out every load onto more than
  a little of other batches within the pump's reach, which is a twentieth of the compartment's capacity, and
  10 t at most. It takes such a plan even if it has more steps. If it finds none, it searches again with every
  compartment, and may then load onto any cargo. **Since the search is bounded, it can miss a plan that spares
  them,** most of all if the other compartments would be nine tenths full or more. A load's `leftover_kg`
  shows what it goes onto.
- A batch is loaded on top of another only if it's at least as much as the pump can reach of that one.
  It isn't delivered until that much is aboard, or once transfers have outweighed it (`wrong_batch`).
- What's left of a plan is checked again whenever it's read or listed, or a step is done. If a measurement,
  a mark or anything else has made it unsafe, it's `stale`, names the `hazard`, and shows only the steps
  that were done. Report any step that was pumped meanwhile, cancel it, and plan what's still owed.
- With `margin_kg`, each step ends at least that far inside the balance limit, or leans the barge no
  further that way. Each compartment that's loaded keeps that much room free, and ends the trip with that
  much within the pump's reach. The margin has to be below the balance limit (`margin_too_wide`). It only
  shapes a new plan, which goes stale by the real limits.
- Even with a margin, a plan may still drain a compartment that it didn't load, down to the pump's reach.
  A small difference there makes the plan stale.
- The search is bounded, and takes a few seconds of one core, or twice that if there's a cargo to spare.
  `no_plan_found` doesn't mean that no plan exists: it can miss one that leaves little to spare in room,
  sulfur or balance, most of all on a barge of over a dozen compartments that's nine tenths full or more. It
  also tries giving each batch its own pairs of compartments and halving every order, which suits a tight
  balance limit.
- A plan has at most 2,000 steps. If the first that's found has more, it searches once more for one that
  pumps less at the sides, before it answers `too_many_steps`.

## Reporting a step
**Crews: report a step before you measure its compartment, and before its plan is canceled.** If you
measure first, the same fuel is booked twice, and a canceled plan takes no reports. **Check the amount in
the reply before you go on,** since a mistyped one can only be amended until the next step.

- With `kg`, the compartment, the logbook and the order are booked at that amount, even if the plan is
  stale or the step broke a rule. Only a load that overfills the compartment (`over_capacity`) or a
  delivery of more than it holds (`not_aboard`) is refused, and then nothing changes.
- Without `kg`, the step is booked as planned, and a stale plan refuses it (`plan_stale`).
- A step that's done shows its real `kg`, its `planned_kg` when it was reported, and its `breaches`:
  `below_reach`, `incompatible`, `out_of_balance`, `over_sulfur_limit`, `wrong_amount` (the ship has more
  than its order and tolerance) and `wrong_batch`. A plan's `loads` and `deliveries` use the real amounts.
- A delivery's shortfall is added to its order's last step, and an excess comes off its steps, last first.
  A step that's left with nothing is dropped, so the numbers may have gaps. A load changes no other step.
- An order with no steps left is `delivered`, unless it's short by more than its `tolerance_kg`. Then it's
  `open` for all that it's still owed, and any barge may take it. A plan with no steps left is `done`.

## Amending a reading
**Crews: if you reported the wrong amount, amend it at once, and don't measure to mend it.** A measurement
mends neither the order nor a load's sulfur, and it ends your chance to amend. Send the whole of the right
amount, and not the difference:

    curl -X PUT 127.0.0.1:8080/plans/1/steps/2/kg -H "Authorization: Bearer $TOKEN" --json '{"kg": 297700}'

- You can amend the step that was reported last on its plan, with or without a reading, even if the plan is
  stale, done or canceled. You can amend it again.
- It's too late once the plan's next step is reported, or the compartment has another line in the logbook,
  from a measurement, a transfer, a cleaning or another plan. That gets `not_correctable`, and so does a step
  that was reported before the service had amendments.
- The compartment, the barge's total, the order, and the step's figures and `breaches` become what they'd be
  had you reported the right amount. `planned_kg` stays. The logbook keeps the mistaken line, and gains one
  with the event `amended`, which a measurement can't correct.
- `over_capacity` and `not_aboard` apply as they would have to the report. A refusal changes nothing.
- The order's remaining steps take up the difference, as they do after a report. With none left, it's
  `delivered` or `open` by its tolerance, but one that was canceled is never `open` again.
- Steps that were dropped stay dropped, and a plan that's `done` or `canceled` stays so. A stale one may be
  open again.
- **If the order has been planned again meanwhile, the new plan has to be replaced.** Its deliveries take up
  the difference, and its loads stay as they were. It's `stale` with the hazard `order_changed`, which comes
  before any other, until it's done or canceled, even if the reading is amended back. Its steps can still be
  reported with `kg`.

## What's proved and what's tested
All of this is about the books, which are only as right as what was entered. If they have too little of a
leftover, they have too little of its sulfur after the next load.

**Checked on every call, by a check that's proved right.** A plan's steps are checked before they're saved,
shown or followed without a meter reading. In a plan that passes:
- every load is of a batch that's ordered, at that batch's sulfur
- no compartment that's pumped holds two incompatible batches, even as traces
- every delivery meets its order's sulfur limit, with the leftover mixed in
- on sailing, a compartment has at least as much of the batch that's loaded into it or delivered from
  it as the pump could reach of everything else
- no delivery takes fuel from below the pump's reach, and no load overfills a compartment
- the two sides are within the balance limit after every step
- each order gets exactly the kilograms that it's owed
- if the plan is new, it keeps its margin of balance, room and reach, as described under "Plans".

**Proved of the calculations,** which are in src/core.
- A reported step moves exactly its kilograms, changes no other compartment, and loses no trace. It's
  refused just when it would overfill the compartment or take more than is there.
- A step lists every breach that applies, and no other. A load can only be `incompatible` or `out_of_balance`,
  so one that no order needs any more isn't flagged. A step that passed the check has no breach, if it's pumped
  as planned.
- An amendment gives the same fuel, figures and breaches as a report of that amount would have, and gets
  `over_capacity` or `not_aboard` just when that would have. Later changes to the other compartments, the
  balance limit or the marks make no difference. The fuel also gets each rise in sulfur that was noted since.
- When an amount is spread over an order's remaining steps, they add up to just that. Only the last can
  grow, and one shrinks only if all of those after it are dropped.
- A transfer that's accepted leaves the total kilograms unchanged, takes nothing from below the pump's
  reach, loses no sulfur and no trace, and mixes no incompatible batches. What moves and what stays each
  have at least the source's sulfur content. It turns no fuel into another batch, beyond a kilogram of
  rounding. It ends within the balance limit, or no further out than it began.
- A measurement that corrects nothing never loses a trace. A sample is booked as it was given. Without one, a
  measurement can't lower the sulfur content, even by finding the compartment empty and then measuring again,
  and fuel that the books don't explain is no cleaner than the batch that it goes by.
- The books keep all of a leftover's sulfur through any run of loads, transfers onto it and measurements with
  no sample, whatever batches they name, so long as none finds less than the leftover. What's missing comes
  off at no more than the sulfur content of the dirtiest load or transfer. That the cleanest goes first, and
  that a draw or a sample makes all of the fuel a leftover, are only tested.
- Measurements that name no batch and correct nothing, however many and however wrong, never raise the share
  of the batch that a compartment goes by, beyond a kilogram of rounding. Unless a load came short, they
  leave the same mix.
- A correction to a batch's sulfur changes only the sulfur, and only of fuel with a trace of that batch.
  It adds enough whatever that batch's share is, and no more than if all of the fuel were that batch.
- A compartment's range of loads in the outlook has every load that would let it deliver some of the batch
  within the limit, and no other. It has an obstacle only if no load would. Balance isn't considered.

**Proved of the routes.**
- A plan's steps are saved, and those that remain are shown or followed without a reading, only after
  they've passed the check, on a barge that was read for that request.
- They aren't shown or followed without a reading if the plan is saved as `order_changed`. That an amendment
  saves it so, just when it changes another plan's steps, is only tested.
- That check and every transfer use the marks of all of the batches aboard, ordered or to be loaded,
  including traces. A reported step reads those marks too, but that it's judged by them is only tested.
- A transfer books no change to the barge's total. A step books the same kilograms to the barge, the step and
  its order, once. Those are the reading, or the planned amount if there's none.
- An amendment gives the step its new amount, and books the barge and the order just the difference from its
  last one, once. It's worked out from a copy of the barge and the marks that the report saved.
- What a measurement, a transfer or an amendment saves in a compartment is the result of its calculation above.
- A correction is worked out as a measurement is, from a copy of the fuel as it was before the mistaken
  line. Only a measurement or a correction can be corrected, and only a step can be amended.
- A measurement or a correction that finds fuel changes which batch the compartment goes by only if it names one.
- Only a cleaning ends a trace, except one that a corrected measurement alone had added. For an amendment,
  that's checked on every call.

Two things about every route are only tested. One is that its SQL reads and saves the right values. The other is
that, beyond what's listed here, a calculation is given the right ones, such as a measurement's sample, a
transfer's kilograms, or the sulfur of a load that's reported.

**Checked by the database before each commit,** whichever route or program made the change:
- A barge's compartments add up to the total that was booked. So in the saved rows, a transfer keeps
  the total, and a step moves just its own kilograms.
- A step that's done stays done, keeps what it asked for, and is never deleted. It can't change once a later
  step of its plan is done. A step's compartment and order never change, and nor does a load's planned amount.
- An order has been delivered what its finished steps add up to. If it's planned, the rest of its steps
  add up to what it's owed. It's never `delivered` while it's short by more than its tolerance.
- No compartment is overfilled, and a barge has one open plan at most.

**Only tested.**
- That safe plans and transfers are accepted, and that following a plan doesn't make it stale.
- That the search finds a plan. It's compared with an exhaustive search on tiny trips, and with made-up
  plans on larger ones, including those that halve every order over pairs of compartments.
- That a plan spares other batches' cargoes when it can, on tiny trips and on barges that have pairs to spare.
- That a new plan has one batch in a compartment, loads no extra fuel and keeps the ships in order, with
  or without a margin.
- Reading `kg` from a report, that a step's breaches are saved and shown in order, and when a plan is done.
  A long shift of random readings is compared with a separate model's breaches and remaining steps.
- Which step can be amended, that a rise in sulfur is noted for it, that its new figures are saved, and that a
  refusal changes nothing. So is finding its order's remaining steps, and whether that order is then open or
  canceled. A barge whose crew mistypes and amends is compared with one whose crew doesn't.
- Reading and saving a plan's steps, the orders' limits and the marks, and which compartments a batch's new
  sulfur reaches. The books are compared with a model that follows each batch's share of each compartment.
- That the books have no less sulfur than the fuel, and no more of a batch, through a run of loads and
  deliveries that differ from their plan, wrong measurements and samples. That takes a measurement after
  each step that differed, or after any run of loads and transfers that came short. What a shortfall leaves is
  compared with a model that takes it off a kilogram at a time.
- That a batch's new sulfur does the same before a short load's measurement as after it.
- How a measurement that names a batch counts the batches.
- Which line can be corrected, and that a rise in sulfur outlasts the correction. A barge whose
  crew makes mistakes and corrects them is compared with one whose crew makes none.
- The figures in replies, which obstacle the outlook names, roles, and the outcome of races, retries
  and crashes.
