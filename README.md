# Fuel barge

An HTTP service on Postgres that tracks the fuel in each compartment of a refueling barge, and plans
loads and deliveries around leftovers, incompatible batches and balance.
