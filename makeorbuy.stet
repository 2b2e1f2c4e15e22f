// Searches alternative recipes for a cheap way to obtain wanted items, using stock on hand, whole
// batches and the leftovers of earlier steps.

pub module

import ./planner/terms

pub type Quantity = terms.Quantity
pub type Cost = terms.Cost
pub type Items = terms.Items
pub type Recipe = terms.Recipe
pub type Request = terms.Request
pub type Step = terms.Step
pub type Plan = terms.Plan

// Builds Items from a list. An item that's listed twice gets the sum.
pub fn items(pairs: [(Str, Quantity)]) -> Items { terms.items(pairs) }
