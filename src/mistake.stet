// A mistake in what the partners wrote, in words for them. It may be on a sheet, or in a --same or
// an --indivisible that doesn't fit the sheets.
pub data Mistake { message: Text }
