# Notes

## Open questions
- **Are bags issued to a farmer or to a field?** To a farmer, for all of their fields together, so
  that several small fields can share a bag.
- **Is a spreading refused if it's more than the crop can use?** Yes, unless the request says that
  it's over the allowance. It's then recorded, since nitrogen that's on the land has to be counted.
- **Does too much on one field count against the farmer's others?** Too much fertilizer does, or a
  farmer could empty the shed on one field and collect again. Too much manure doesn't.
- **Does unused nitrogen carry over?** Only as the tables for manure and beans say. Fertilizer counts
  in the season that it's spread in, and an unused allowance ends with its season.

## Rules that must always hold
1. Dividing or combining fields never creates or loses a gram of nitrogen, or a square meter of land.
2. Manure never releases more over the years than it contained.
3. The depot never hands me a bag that my crops can't use, and never refuses one that they can.
4. Bags in my shed count against my allowance, and aren't counted again when I spread them.
5. Nitrogen never appears on my farm or leaves it without an entry in my history, and no entry is
   ever rewritten.
6. No other farmer sees or changes my farm, and nobody acts as staff on their own.
