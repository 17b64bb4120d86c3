# Notes

## Open questions about the spec
- **What if two batches turn out to be incompatible when they already share a compartment?** A late
  mark, or a measurement that names a batch, reports a fact, and refusing it would hide the danger.
  So it's accepted, and the compartment is quarantined: nothing is pumped in or out until the crew
  records a cleaning.
- **When does a leftover stop counting?** Only at a cleaning. A compartment keeps a trace of every
  batch that it has held since, even if it's measured as empty.
- **Who chooses an order's batch?** The scheduler does, and the service chooses the compartments.
  The terminal's stock of a batch isn't tracked.
- **What is balance?** The difference in kilograms between the fuel to port and to starboard. Center
  compartments count for neither side, and trim and lever arms aren't modeled.
- **What do crews measure?** Kilograms. Turning a sounding into a mass is left to them.
- **Does incompatibility reach into the ship's tank?** The spec speaks only of compartments. So a
  ship may be served from two compartments whose leftovers are incompatible with each other.

## Rules that must always hold
1. Batches marked incompatible are never pumped into one compartment, even as leftovers.
2. Every planned delivery meets its order's sulfur limit after mixing.
3. Fuel below the pump's reach is never promised, and no compartment is overfilled.
4. A transfer between compartments leaves the total kilograms unchanged.
5. Every step of a pumping sequence leaves the two sides within the operator's balance limit.
6. A ship is planned exactly what it's still owed, and no order or step is carried out twice.
