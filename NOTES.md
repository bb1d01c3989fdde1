# Notes

## Open questions
None.

## Rules that must always hold
1. Dividing or combining fields never creates or loses a gram of nitrogen, or a square meter of land.
2. Manure never releases more over the years than it contained.
3. The depot never hands me a bag that my crops can't use, and never refuses one that fits in
   my allowance.
4. Bags in my shed count against my allowance, and aren't counted again when I spread them.
5. Nitrogen never appears on my farm or leaves it without an entry in my history, and no entry is
   ever rewritten.
6. No other farmer sees or changes my farm, and nobody acts as staff on their own farm.
7. Planting, spreading, dividing, combining, transferring, withdrawing and canceling never change land
   that had no part in them.
8. Only I and the admin can change my password.
9. A late record never removes nitrogen from my land unless it says to replace it.
10. Nothing that a farmer does uses up the room that's kept for the staff.
11. Passing land on, or withdrawing it and bringing it back, never creates or loses a gram of nitrogen
    or a square meter.
12. A transfer or a withdrawal never adds to the nitrogen that its farmers may collect between them,
    which is the sum of their `remaining_g`.
13. A canceled spreading comes off its land exactly once, whoever farms it now.
14. A field's history never lists an entry twice, or work on a field that it wasn't made from.
15. Reading a field's history page by page gives the same entries, in the same order, whatever the
    `limit`.
16. Nobody who has land changes a crop or a product in the catalog.
17. A cancel or a withdrawal never goes ahead when its body asks for something else.
18. A change that's sent again with its key within 30 days is never recorded twice.

## Other rules
- Anyone may join, but has no allowance until an agronomist registers a field for them. Accounts and
  catalog entries are never removed.
- Nobody can join under an email address, which is any name with an @ after its first character. An
  older account with such a name can't be given a field or a role, so its owner has to join again.
- The admin is trusted. They may make themselves a clerk or an agronomist, and can log in as anyone
  whose password they've reset.
- A reset ends the member's old password and all of their tokens at once. Their role, farm and history
  stay. The admin can't reset their own password, and changes it as any member does. If the operator
  adds a second admin, neither can reset the other's.
- A transfer's `to` is matched whatever its case, and its entries show each name as that member wrote it.
- A field that's been passed on or withdrawn gets 404 on its old farm. A cancel is never refused for
  adding to an allowance.
- Last season's unspread bags don't hold back a field that has no crop yet. They go on counting against
  whoever keeps them.
- Withdrawn land is on nobody's farm. So it doesn't count toward the 500 fields until it's brought back,
  and an agronomist who once farmed it gets `land_withdrawn` for another farm's spreading, and not 403.
- The whole cooperative is in one season. The first may have any number, and each later one is the
  next. Opening one can't be undone.
- A field has one crop a season. With none it needs nothing, so record the crop before spreading.
- Only an agronomist can replace a season's crop, which removes what the old one would have released.
- Only an agronomist can record work for an earlier season. That's never refused as over the
  allowance, but it can only use bags that had been collected by then.
- `distant_season` comes after the 403 for the caller's role, and before the field, the crop or the product
  is looked up, as `future_season` does.
- A change to a crop's need applies at once. A change to a strength, a bag size, a release table or a
  field's area never alters nitrogen that's already recorded. So after correcting the area of a field of
  beans, record the crop again, with `replace` if its season is over.
- A spreading that's more than the crop can use is refused, unless the request says that it's over the
  allowance. It's then recorded, since nitrogen that's on the land has to be counted.
- Manure is judged by this season's release alone, so one whose table starts with 0 is never refused.
- Too much fertilizer on one field counts against the farmer's others. Too much manure doesn't.
- Nitrogen carries over only as the tables for manure and beans say. Fertilizer counts in the season
  that it's spread in, and an unused allowance ends with its season.
- Bags are issued to a farmer, for all of their fields together.
- Bags in the shed don't stop a farmer from spreading manure or bought fertilizer. One who collects
  every bag and then meets the need with manure shows as overdrawn, and gets no more.
- Bags are spread oldest first, and no more can be spread than was collected. Unspread bags count in
  every season until they're spread.
- A late record of last season's bags is refused if this season's spreading has taken them. An
  agronomist puts that right by canceling this season's spreading, and recording the two in order.
- Fertilizer's nitrogen is rounded up to a gram. Manure's, a crop's need and its residue are rounded down.
  When part of a collection is spread, its share is rounded down, and the odd gram stays in the shed.
- A division's parts have to add up to the field's area. Each keeps the crop and gets nitrogen by area,
  with the odd grams going to the later parts.
- Fields can be combined only if they have the same crop this season, or all have none.
- A combined field's nitrogen is even across it, so dividing it again shares that by area, whichever
  land had it before. That can change the farmer's allowance.
- Dividing and combining make fields with new ids, and the old ids get 404.
- A canceled spreading comes off whichever fields now have that land, on any farm, which leaves each as
  if it had never been recorded. The depot's bags go back to the shed that they were spread from, where
  they're listed as lots of their own.
- A part whose share of a spreading was rounded to nothing is still its land, so it can stop the cancel
  with 403 or `land_withdrawn`. But another farm that loses no gram gets no entry.
- A cancel's or a withdrawal's body is read as JSON, whatever its content type, and before the farm is
  looked up, as on the other routes. One of just blanks isn't empty, and gets 400. One over 64 KiB
  gets 413, as any request does.
- A collection can be canceled only while all of it is in its collector's shed. Otherwise it gets 409
  `already_spread`, whether the bags were spread or passed on.
- If a field ever lacks its share of a spreading, the cancel gets 500 and changes nothing.
- Another farmer's farm gets 404, as if it didn't exist.
- A field's history follows its land through every farm that has had it, and leaves out the entries of
  those that the caller may not see. So a farmer gets their own entries from before the land left and came
  back, and their own farm's cancel of a load that an earlier farmer spread.
- Where a transfer or a cancel has an entry on several farms, a field's history gives the staff each of
  them, even a cancel's entry on a farm that only had other parts of the spreading's land.
- In either history, a `from` that isn't one of its own cursors gets the first page. A page of very large
  entries ends before its `limit`, with a `next`.
- A farm has at most 500 fields and 100,000 entries, and all of its divisions together make at most
  10,000 parts. A division or a combination takes 2 to 100 fields, a table lists up to 20 seasons, and
  the catalog has up to 1,000 each of crops, fertilizers and manures. A request that would take any farm
  past a limit gets 409, and changes no farm.
- A change by the farm's own farmer, whatever their role, gets 409 if it would leave more than 90,000
  entries, and so does their division if it would leave more than 9,000 parts. Both counts take in
  everybody's entries, and the message says to ask the staff.
