# undated
Gives every item in an ordered list its earliest and latest possible date, from a few dated
neighbors, spacing limits and partial clues, and then estimates a date within those bounds.
