# Fuel barge

A harbor barge carries fuel to several ships on each trip, and a little always remains in its compartments.
This HTTP service keeps track of what's in each compartment. Given the ships' orders, it chooses compartments
for them, and returns the steps to pump. Those steps keep incompatible fuels apart, meet each order's sulfur
limit, and keep the barge in balance. The crew then reports what it really pumped.

Terminal staff enter the fuels, schedulers enter orders and ask for plans, crews measure and pump, and an
operator sets up barges and accounts. The data is kept in Postgres.

## Words used here
- A **batch** is one lot of fuel at the terminal, with a known sulfur content.
- A **mark** says that two batches are incompatible, so they must never share a compartment.
- **The books** are what the service has on record about the fuel aboard. To **book** something is to enter it
  there. Each barge's **logbook** has a line for every measurement, cleaning, transfer and step.
- A **leftover** is the fuel that's already in a compartment when more is put in. It mixes with the new fuel.
  The pump can't **reach** the bottom of a compartment, so there's usually some.
- A compartment has a **trace** of every batch that it has held since it was last cleaned, even if it's empty.
- A compartment **goes by** one batch, which is the one that its fuel is delivered as. That's the batch that was
  last loaded, named in a measurement, or brought by a large transfer. The rest of its fuel is "other batches".
- A **step** is one run of the pump, which either loads a compartment or delivers from one to a ship.
- A plan is **stale** if its remaining steps can't safely be followed any more.
- A **correction** mends a mistaken measurement, and an **amendment** mends a step's mistyped meter reading.

Amounts are whole kilograms. Sulfur is in parts per million (ppm) by mass, so 0.50% is 5000. Compartments are
numbered from 1. The **imbalance** is the kilograms to starboard less those to port.

## Running it
You need Postgres 14 or later. `stet build` writes the server to tmp/main. It creates its own tables in the
database that `DATABASE_URL` names, and if that isn't set, kit/bin/with-database starts one to try it on.
That one is kept between runs, and setting `DATA` to another folder gives you a new one. `HOST` and `PORT` default
to 127.0.0.1 and 8080. These commands start the server, and wait until it answers:

    export ADMIN_TOKEN=$(openssl rand -hex 16)
    stet build
    kit/bin/with-database tmp/main &
    curl -s --retry 30 --retry-delay 1 --retry-connrefused 127.0.0.1:8080/healthz

If you're upgrading from a build that didn't have the migration `record_changed_order`, stop that build first,
since it doesn't keep all of the books up to date.

## From a new barge to a delivered order
Run these in the same shell. They need a new database, in which the ids start at 1. First enter a heavy fuel
oil and a gas oil, and add a barge that has 500 kg of the heavy oil left on each side:

    api() { curl -s -X "$1" "127.0.0.1:8080$2" -H "Authorization: Bearer $ADMIN_TOKEN" ${3:+--json} ${3:+"$3"}; echo; }
    api POST /batches '{"name": "HFO 7", "sulfur_ppm": 30000}'
    api POST /batches '{"name": "MGO 12", "sulfur_ppm": 900}'
    api POST /barges '{"name": "Petrel", "balance_limit_kg": 35000, "compartments": [
      {"side": "port", "capacity_kg": 100000, "unpumpable_kg": 500},
      {"side": "starboard", "capacity_kg": 100000, "unpumpable_kg": 500}]}'
    api POST /barges/1/compartments/1/measurements '{"kg": 500, "batch_id": 1}'
    api POST /barges/1/compartments/2/measurements '{"kg": 500, "batch_id": 1}'

A ship wants 60 t of the gas oil, give or take 200 kg. Enter its order, and ask for a plan that allows for the
pumps to be 1,000 kg off:

    api POST /orders '{"ship": "MV Tern", "batch_id": 2, "kg": 60000, "tolerance_kg": 200, "max_sulfur_ppm": 1500}'
    api POST /barges/1/plans '{"order_ids": [1], "margin_kg": 1000}'

The plan has four `steps`. The first two load 31 t into each side, where it mixes with the leftover to 1,362 ppm.
The other two deliver 30 t from each. Report both loads as planned, and then the first delivery with its meter
reading. The meter showed 29,900 kg, but here the crew drops a digit:

    api POST /plans/1/steps/1/done
    api POST /plans/1/steps/2/done
    api POST /plans/1/steps/3/done '{"kg": 2990}'

The plan is now `stale`, because its last step would have to deliver more than is there. Amend the reading. That
makes the plan `open` again, with a last step of 30,100 kg. Report that step, and read the order:

    api PUT /plans/1/steps/3/kg '{"kg": 29900}'
    api POST /plans/1/steps/4/done
    api GET /orders/1

The order is `delivered`, with a `delivered_kg` of 60000. To stop the server, run `kill $!`.

## Limits to know
The books are only as right as what was entered. If they have too little of a leftover, they have too little of
its sulfur after the next load.

**When you measure or clean**
- Report a step before you measure its compartment. If you measure first, the same fuel is booked twice.
- Fuel that a measurement finds is never put down to a leftover or a transfer that was entered too low. If
  that's where it came from, the books may have too little sulfur, so take a sample.
- The batch that a measurement names is taken on trust, and the fuel can then be delivered as that batch.
- A cleaning can't be taken back. It erases the compartment's fuel and its traces from the books.
- If a batch's sulfur is mistyped too high, the excess stays in the compartments that have a trace of it, even
  after you enter the right figure. It takes a sample or a cleaning to clear it.

**When you report a step**
- Report a step before its plan is canceled, since a canceled plan takes no reports.
- Check the amount in the reply, and amend a wrong one at once. It's too late after the plan's next step, or the
  compartment's next line in the logbook. So don't measure to mend it. A measurement mends neither the order nor
  a load's sulfur, and it ends your chance to amend.
- Unknown names in a query are ignored, so `done?kg=5000` books the planned amount. Put `kg` in the body.
- A step that was reported but never pumped can only be amended down to 1 kg.
- If an amendment changes another plan's steps, that plan has to be replaced. If it drops that plan's last
  remaining step, the plan is `done`, and takes no report, even from a crew that was pumping the step.

**When you plan**
- A barge has at most 40 compartments and one open plan. A plan has at most 50 orders and 2,000 steps.
- The search for a plan is bounded. It takes up to a few seconds of one core, or twice that if another batch's
  cargo is aboard.
- So `no_plan_found` doesn't mean that no plan exists. The search can miss one that leaves little to spare in
  room, sulfur or balance, most of all on a barge of over a dozen compartments that's nine tenths full or more.
- It can also miss a plan that spares another batch's cargo, and load onto that cargo instead. That's likeliest
  if the other compartments would be nine tenths full or more. A load's `leftover_kg` shows what it goes onto.
- Even with a margin, a plan may drain a compartment that it didn't load down to the pump's reach. A small
  difference there makes the plan stale.

## Routes
Every route but `GET /healthz` needs a bearer token. `ADMIN_TOKEN` is an operator's, and an operator may do
everything. A write that's repeated with the same `Idempotency-Key` header is done once. A request that the rules
refuse gets 409, with an `error` sentence and a `code`.

| Role | Route | Body or query |
|-|-|-|
| operator | `POST /accounts` | `name`, `role` (`terminal`, `crew`, `scheduler` or `operator`) |
| operator | `POST /accounts/:id/token` | Returns a new token, and ends the last one |
| operator | `POST /barges` | `name`, `balance_limit_kg`, and `compartments`, each with `side` (`port`, `center` or `starboard`), `capacity_kg` and `unpumpable_kg` |
| operator | `PUT /barges/:id/balance-limit` | `balance_limit_kg` |
| terminal | `POST /batches` | `name`, `sulfur_ppm` |
| terminal | `PUT /batches/:id/sulfur` | `sulfur_ppm` |
| terminal | `PUT` or `DELETE /batches/:id/incompatible/:other` | Adds or removes a mark |
| crew | `POST /barges/:id/compartments/:number/measurements` | `kg`, and optionally `batch_id`, a sample's `sulfur_ppm` and `corrects` |
| crew | `POST /barges/:id/compartments/:number/cleanings` | Leaves it empty, with no traces |
| crew | `POST /barges/:id/transfers` | `from`, `to`, `kg` |
| crew | `POST /plans/:id/steps/:number/done` | Optionally `kg`, the meter's reading |
| crew | `PUT /plans/:id/steps/:number/kg` | `kg`, the right reading for the plan's last reported step |
| scheduler | `POST /orders` | `ship`, `batch_id`, `kg`, `max_sulfur_ppm`, and optionally `tolerance_kg`, which is less than `kg` |
| scheduler | `POST /barges/:id/plans` | `order_ids`, in the order of calling, and optionally `margin_kg`. With `"may_load": false`, it uses only the fuel aboard |
| scheduler | `POST /orders/:id/cancel`, `POST /plans/:id/cancel` | |
| any | `GET /barges/:id/outlook` | `batch_id`, and optionally `max_sulfur_ppm`. Says what each leftover would do to that load |
| any | `GET /batches/:id`, `/barges/:id`, `/orders/:id`, `/plans/:id` | |
| any | `GET /batches`, `/barges`, `/orders`, `/barges/:id/plans`, `/barges/:id/logbook` | `limit`, and `after` with a page's `next`. Orders also take `status` |

## How it behaves
NOTES.md has the rules that must always hold, and the finer points.

### Measurements
If a measurement finds more fuel than the books have, and names no batch, that's more of the same mix. To record
a load that was made without a plan, give its `batch_id`.

If it finds less, nobody can know which load or transfer came short, so the service assumes the worst for the
sulfur. What's missing comes off the loads and transfers that the compartment has taken since it was last drawn
from, sampled or cleaned, cleanest first. Anything more comes off the whole mix. Without a sample, a measurement
never lowers the sulfur content. It makes no difference whether a batch's sulfur is changed just before a short
measurement or just after, unless the measurement has a sample or names another batch, which then counts as of
that time.

To correct a measurement, measure again and give `corrects`, which is the `id` of its line in the logbook.
- The books become what they'd be if only the new measurement had been entered, now. That undoes the mistaken
  one's sample, the batch that it named, and any trace that only it added.
- The line has to be that compartment's latest, and a measurement or a correction. Any other gets
  `not_correctable`. Correcting a correction replaces it, and doesn't bring back the first mistake.
- If the mistaken line changed which batch the compartment goes by, a correction that finds fuel has to give a
  `batch_id`, or it gets `needs_batch`.
- A correction may be refused as any measurement may, and then nothing changes.
- The logbook keeps the mistaken line, and gains one with the event `corrected`.

### Plans
- A plan keeps the ships in the order that you gave. A compartment takes one batch on a trip, and may serve
  several orders. An order may be split, and each part meets the order's sulfur limit by itself.
- A new plan never loads a compartment with more than is delivered from it, plus the fill up to the pump's
  reach and any margin. So no extra fuel is loaded just to dilute a leftover or to serve as ballast.
- A batch is loaded on top of another only if it's at least as much as the pump can reach of that one. It isn't
  delivered until that much is aboard, or once transfers have outweighed it (`wrong_batch`).
- Loading onto another batch's **cargo** is the last resort. Other batches count as a cargo if the pump can
  reach more of them than a twentieth of the compartment's capacity, or more than 10 t. The search first leaves
  out every such load, even if that takes more steps. If it finds no plan, it may then load onto any cargo.
- A **margin** leaves room for pumps that miss their amounts. Each step ends at least `margin_kg` inside the
  balance limit, or leans the barge no further that way. Each compartment that's loaded keeps that much room
  free, and ends the trip with that much within the pump's reach. The margin has to be below the balance limit
  (`margin_too_wide`). It only shapes a new plan, which goes stale by the real limits.
- If the first plan that's found has over 2,000 steps, the service looks once more for one that pumps less at
  the sides, before it answers `too_many_steps`.
- What's left of a plan is checked again whenever it's read or listed, or a step is reported. If anything has
  made it unsafe, it's `stale`, names the `hazard`, and shows only the steps that were done. Report any step that
  was pumped meanwhile, cancel the plan, and plan what's still owed.

### Reporting a step
Steps are reported in order, and each moves the fuel on the books.
- Without `kg`, the step is booked as planned, and a stale plan refuses it (`plan_stale`).
- With `kg`, it's booked at that amount, even if the plan is stale or the step broke a rule. Only a load that
  overfills the compartment (`over_capacity`) or a delivery of more than it holds (`not_aboard`) is refused, and
  then nothing changes.
- A step that's done shows its real `kg`, the `planned_kg` that it had, and its `breaches`, which are the rules
  that it broke. They are `below_reach`, `incompatible`, `out_of_balance`, `over_sulfur_limit`, `wrong_amount`
  (the ship has more than its order and tolerance) and `wrong_batch`. The plan's `loads` and `deliveries` add up
  its steps, and use the real amounts.
- A delivery's shortfall is added to its order's last step, and an excess comes off its steps, last first. A step
  that's left with nothing is dropped, so the numbers may have gaps. A load changes no other step.
- An order with no steps left is `delivered`, unless it's short by more than its `tolerance_kg`. Then it's `open`
  for all that it's still owed, and any barge may take it. A plan with no steps left is `done`.

### Amending a reading
Send the whole of the right amount, and not the difference.
- You can amend a plan's last reported step as often as you like, while it's still its compartment's latest line
  in the logbook. Any other step gets `not_correctable`. The step needn't have had a reading, and its plan may be
  stale, done or canceled.
- The compartment, the barge's total, the order, and the step's figures and `breaches` become what they'd be had
  you reported the right amount. `over_capacity` and `not_aboard` apply as they would have to that report.
- The step keeps its `planned_kg`. The logbook keeps the mistaken line, and gains one with the event `amended`,
  which a measurement can't correct.
- The order's remaining steps take up the difference, as they do after a report. If it has none, it's `delivered`
  or `open` by its tolerance. But an order that was canceled is `canceled` where another would be `open`.
- Steps that were dropped stay dropped, and a plan that's `done` or `canceled` stays so.
- If the order has been planned again meanwhile, the new plan's deliveries take up the difference, and its loads
  stay as they were. That plan is `stale` until it's done or canceled, even if the reading is amended back. Its
  hazard is `order_changed`, which comes before any other. Its steps can still be reported with `kg`.

## What's proved and what's tested
The compiler proves the claims in the code for every input. Tests only try some inputs. To run both, use
`stet prove --thorough` and `stet test --thorough --scripts`.

In short, the safety of a plan is checked on every call by a check that's proved right, and most of the
arithmetic of fuel and sulfur is proved. That the search finds a plan is only tested. So is every route's SQL,
though the database itself checks the totals. Beyond what's said below, it's also only tested that a route gives
a calculation the right values, such as a sample, a transfer's kilograms or the sulfur of a reported load.

### Plans
**Checked on every call, by a check that's proved right.** A plan's steps are checked before they're saved,
shown or followed without a meter reading. In a plan that passes:
- Every load is of a batch that's ordered, at that batch's sulfur.
- No compartment that's pumped holds two incompatible batches, even as traces.
- Every delivery meets its order's sulfur limit, with the leftover mixed in.
- When the barge sails, each compartment has at least as much of the batch that's loaded into it or delivered
  from it as the pump could reach of everything else.
- No delivery takes fuel from below the pump's reach, and no load overfills a compartment.
- The two sides are within the balance limit after every step.
- Each order gets exactly the kilograms that it's owed.
- If the plan is new, it keeps its margin of balance, room and reach.

**Proved.**
- No route skips that check. It uses a barge that was read for that request, and the marks of every batch
  that's aboard, ordered or to be loaded, including traces.
- A plan that's saved as `order_changed` shows no remaining step, and books none without a reading.
- The outlook gives every load that would let a compartment deliver some of the batch within the sulfur limit,
  and no other. It names an obstacle only if no load would. It doesn't consider balance.

**Only tested.**
- The search finds a plan. It's compared with an exhaustive search on tiny trips, and with made-up plans on
  larger ones, including those that halve every order over pairs of compartments.
- A safe plan is accepted, and following a plan doesn't make it stale.
- A new plan has one batch in a compartment, loads no extra fuel, keeps the ships in order, and spares other
  batches' cargoes when it can. That last is tried on tiny trips and on barges that have pairs to spare.
- The outlook names the right obstacle.

### Reports and amendments
**Proved.**
- A reported step moves exactly its kilograms, changes no other compartment, and loses no trace. It's refused
  just when it would overfill the compartment or take more than is there.
- Those kilograms are the reading, or the planned amount if there's none. They're booked once to the barge, the
  step and its order.
- A step lists every breach that applies, and no other. A load can only be `incompatible` or `out_of_balance`, so
  one that no order needs any more isn't flagged. A step that passed the check has no breach if it's pumped as
  planned.
- When an amount is spread over an order's remaining steps, they add up to just that. Only the last can grow, and
  one shrinks only if all of those after it are dropped.
- An amendment gives the same fuel, figures and breaches as a report of that amount would have, and gets
  `over_capacity` or `not_aboard` just when that would have. It's worked out from a copy of the barge and the marks
  that the report saved, so later changes to those make no difference. The fuel also gets each rise in sulfur that
  was noted since, and the route saves just that result.
- Only a step can be amended. The step gets its new amount, and the barge and the order are booked just the
  difference, once.

**Only tested.**
- A report's `kg` is read correctly, and the step is judged by the marks that were read. Its breaches are saved
  and shown in order, and its plan is `done` at the right time. A long run of random readings is compared with a
  separate model.
- Only the right step can be amended, a rise in sulfur is noted for it, its new figures are saved, and a refusal
  changes nothing. A barge whose crew mistypes and amends is compared with one whose crew doesn't.
- An amendment finds its order's remaining steps, and leaves the order with the right status. It saves another
  plan as `order_changed` just when it changes that plan's steps.

### Transfers
**Proved,** of a transfer that's accepted.
- It leaves the total kilograms unchanged, and takes nothing from below the pump's reach.
- It mixes no incompatible batches, going by the marks of all that are aboard, and it loses no trace.
- It loses no sulfur. What moves and what stays each have at least the source's sulfur content.
- It turns no fuel into another batch, beyond a kilogram of rounding.
- It ends within the balance limit, or no further out than it began.
- The route saves just that result, and books no change to the barge's total.

**Only tested.** A safe transfer is accepted.

### Measurements and sulfur
**Proved.**
- A sample is booked as it was given. Without one, a measurement can't lower the sulfur content, even by finding
  the compartment empty and then measuring again. Fuel that the books don't explain is no cleaner than the batch
  that it goes by.
- The books keep all of a leftover's sulfur through any run of loads, transfers onto it and measurements with no
  sample, whatever batches they name, so long as none finds less than the leftover. What's missing comes off at
  no more than the sulfur content of the dirtiest load or transfer.
- Measurements that name no batch and correct nothing never raise the share of the batch that a compartment goes
  by, beyond a kilogram of rounding. Unless a load came short, they leave the same mix.
- A measurement or a correction that finds fuel changes which batch the compartment goes by only if it names one.
- Only a measurement or a correction can be corrected. The correction is worked out as a measurement is, from a
  copy of the fuel as it was before the mistaken line. The route saves just the result of either.
- Only a cleaning ends a trace, except one that a corrected measurement alone had added. For an amendment, that's
  checked on every call.
- A batch's new sulfur changes only the sulfur, and only of fuel with a trace of that batch. It adds enough
  whatever that batch's share is, and no more than if all of the fuel were that batch.

**Only tested.**
- What's missing comes off the cleanest load or transfer first, and a draw or a sample makes all of the fuel a
  leftover. That's compared with a model that takes it off a kilogram at a time.
- The books have no less sulfur than the real fuel, and no more of a batch, through loads and deliveries that
  differ from their plan, wrong measurements and samples. That takes a measurement after each step that differed,
  or after any run of loads and transfers that came short.
- A measurement that names a batch counts the batches' shares correctly.
- A batch's new sulfur reaches the right compartments, and does the same before a short load's measurement as
  after it. The books are compared with a model that follows each batch's share of each compartment.
- Only the right line can be corrected, and a rise in sulfur outlasts the correction. A barge whose crew makes
  mistakes and corrects them is compared with one whose crew makes none.

### The database and the server
**Checked by the database before each commit,** whichever route or program made the change.
- A barge's compartments add up to the total that was booked. So in the saved rows, a transfer keeps the total,
  and a step moves just its own kilograms.
- A step that's done stays done, keeps what it asked for, and is never deleted. It can't change once a later step
  of its plan is done. A step's compartment and order never change, and nor does a load's planned amount.
- An order has been delivered what its finished steps add up to. If it's planned, the rest of its steps add up to
  what it's owed. It's never `delivered` while it's short by more than its tolerance.
- No compartment is overfilled, and a barge has one open plan at most.

**Only tested.**
- Each route's SQL reads and saves the right values, and its reply has the right figures.
- Each route admits only its own roles.
- The books stay right through races, retries, crashes and upgrades from older builds.
