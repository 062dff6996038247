// Checks where a change's flows carry the fluids that were left in the unit.
