# Notes

## Rules that must always hold

### Nitrogen and land
1. Dividing, combining or passing on land, or withdrawing it and bringing it back, never creates or loses a
   gram of nitrogen or a square meter.
2. Manure never releases more over the years than it contained.
3. Planting, spreading, dividing, combining, transferring, withdrawing and canceling never change land that
   had no part in them.
4. A late record never removes nitrogen from the land unless it says to replace it.
5. A canceled spreading comes off its land exactly once, whoever farms it now.

### The depot
6. The depot never hands a farmer a bag that their crops can't use, and never refuses one that fits in their
   allowance.
7. Bags in a farmer's shed count against their allowance, and aren't counted again when they're spread.
8. A transfer or a withdrawal never adds to the nitrogen that its farmers may collect between them, which is
   the sum of their `remaining_g`.

### Histories and requests
9. Nitrogen never appears on a farm or leaves it without an entry in its history, and no entry is ever
   rewritten.
10. A field's history never lists an entry twice, or work on a field that it wasn't made from, and its pages
    give the same entries in the same order whatever the `limit`.
11. A cancel or a withdrawal never goes ahead when its body asks for something else.
12. A change that's sent again with its key within 30 days is never recorded twice.

### Who may do what
13. No farmer sees or changes another's farm, and nobody acts as staff on their own farm.
14. Nobody who has land changes a crop or a product in the catalog.
15. Only a member and the admin can change that member's password.
16. Nothing that a farmer does uses up the room that's kept for the staff.

## Other rules
These are the ones that neither SPEC.md nor README.md gives.

### Members
- Anyone may join, but has no allowance until an agronomist registers a field for them.
- Accounts are never removed.
- An email address, which nobody can join under, is any name with an @ after its first character. An older
  account with such a name can't be given a field or a role, so its owner has to join again.
- The admin is trusted. They may make themselves a clerk or an agronomist, and can log in as anyone whose
  password they've reset.
- A member whose password is reset keeps their role, farm and history. If the operator adds a second admin,
  neither can reset the other's password.

### Seasons and the catalog
- The whole cooperative is in one season. The first may have any number, and each later one is the next.
  Opening one can't be undone.
- Nitrogen carries over only as the tables for manure and beans say. Fertilizer counts in the season that
  it's spread in, and an unused allowance ends with its season.
- Crops and products are never removed.
- A change to a crop's need applies at once. A change to a strength, a bag size, a release table or a field's
  area never alters nitrogen that's already recorded. So after correcting the area of a field of beans,
  record the crop again, with `replace` if its season is over.
- Fertilizer's nitrogen is rounded up to a gram. Manure's, a crop's need and its residue are rounded down.

### Planting and spreading
- A field has one crop a season. With none it needs nothing, so record the crop before spreading.
- Only an agronomist can replace a season's crop, or record work for an earlier season.
- A late spreading is never refused as over the allowance, but can only use bags that had been collected by
  its season.
- A late record of last season's bags is refused if this season's spreading has taken them. An agronomist
  puts that right by canceling this season's spreading, and recording the two in order.
- Manure whose table starts with 0 is never refused as over the allowance.

### The depot and the shed
- Bags are issued to a farmer, for all of their fields together.
- Too much fertilizer on one field counts against the farmer's others. Too much manure doesn't.
- Unspread bags count against whoever keeps them, in every season until they're spread.
- Bags in the shed don't stop a farmer from spreading manure or bought fertilizer. One who collects every bag
  and then meets the need with manure shows as overdrawn, and gets no more.
- Bags are spread oldest first. When part of a collection is spread, its share of the nitrogen is rounded
  down, and the odd gram stays in the shed.

### Dividing, combining and moving land
- Dividing and combining make fields with new ids, and the old ids get 404. So does a field that's been
  passed on or withdrawn, on its old farm.
- Each part of a division keeps the crop.
- A combined field's nitrogen is even across it, so dividing it again shares that by area, whichever land had
  it before.
- A transfer's `to` is matched whatever its case, and its entries show each name as that member wrote it.
- Withdrawn land is on nobody's farm. So it doesn't count toward the 500 fields until it's brought back, and
  an agronomist who once farmed it gets `land_withdrawn` for another farm's spreading, and not 403.

### Cancels
- A cancel is never refused for adding to an allowance.
- The bags of a canceled spreading are listed in the shed as lots of their own.
- A part whose share of a spreading was rounded to nothing is still its land, so it can stop the cancel with
  403 or `land_withdrawn`. But another farm that loses no gram gets no entry.
- The cancel of a collection gets 409 `already_spread` whether its bags were spread or passed on.
- If a field ever lacks its share of a spreading, the cancel gets 500 and changes nothing.

### Histories
- In a field's history, a farmer gets their own entries from before the land left and came back, and their
  own farm's cancel of a load that an earlier farmer spread.
- Where a transfer or a cancel has an entry on several farms, a field's history gives the staff each of them,
  even a cancel's entry on a farm that only had other parts of the spreading's land.
- In either history, a `from` that isn't one of its own cursors gets the first page. A page of very large
  entries ends before its `limit`, with a `next`.

### The order of refusals
- A body is read before the farm is looked up. A cancel's or a withdrawal's is read as JSON, whatever its
  content type, and one of just blanks isn't empty.
- Another farmer's farm gets 404, as if it didn't exist.
- `future_season` and `distant_season` come after the 403 for the caller's role, and before the field, the
  crop or the product is looked up.

### Limits
- A body of more than 64 KiB gets 413.
- A farm has at most 500 fields and 100,000 entries, and all of its divisions together make at most 10,000
  parts. A request that would take any farm past one of those gets 409, and changes no farm.
- A change by the farm's own farmer, whatever their role, gets 409 if it would leave more than 90,000
  entries, and so does their division if it would leave more than 9,000 parts. Both counts take in
  everybody's entries, and the message says to ask the staff.
- A division or a combination takes 2 to 100 fields, a table lists up to 20 seasons, and the catalog has up
  to 1,000 each of crops, fertilizers and manures.
