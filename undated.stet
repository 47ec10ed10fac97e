// Gives every item in an ordered list its earliest and latest possible date, from a few dated
// neighbors, spacing limits and partial clues, and then estimates a date within those bounds.
//
// A date is an Int in any unit, such as years, days or seconds. Items are counted from 0, and gap i
// lies between items i and i + 1.

pub module

import ./clues

pub type Range = clues.Range
pub type Gap = clues.Gap
pub type Weight = clues.Weight
pub type BadClue = clues.BadClue
