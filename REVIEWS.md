# Reviews

## 2027-01-08, at 82b835f: no bug found

### What was tried
All of it was on the built server, with README.md's people and catalog unless it says otherwise.

- **A model written for this review.** 21,000 random steps on three farms took in every kind of change and
  cancel, late records, new seasons and restarts. Every status, field and allowance agreed, to the gram. So
  did 1,815 fields' histories, each read by its farmer and the clerk in pages of three sizes.
- **Strangers.** Every farm route with no token, as another farmer and as the admin, and Ann's ids under
  Bob's name. Old tokens and passwords after a reset.
- **Repeats and races.** An `Idempotency-Key` sent again, with another body, and after a restart. 32 copies
  of a collection, a spreading and a cancel, 16 at a time.
- **Crashes.** 15 kills during transfers and spreadings lost none of 7,787 acknowledged changes, and split no
  transfer. A second server on the same data, and a data file cut short, are both refused at the start.
- **Odd input.** Names, passwords, numbers, release tables and cursors, and the largest areas and weights.
- **The limits.** 4,000 recuts, 100,000 entries, 300 transfers of 500 fields, 6,000 lots in a shed, and 500
  fields with 80 seasons. With 200 callers reading a 90,000-entry history, the clerk was served in 0.01 s.

### For the owner to decide
These follow from what README.md and NOTES.md say, so they aren't counted as bugs. Each was seen, and could
hurt someone.

1. **An agronomist who farms can raise their own allowance through the catalog.** One had spread all 5 bags
   for their hectare of maize. They set maize's need to 1,200, were issued 47 more bags, and set it back. The
   farm then shows as overdrawn, but no history says who changed the catalog.
2. **A field's new farmer can't find the load behind its `manure_g`.** Hill gets 10,000 kg of manure and passes
   to Bob. He sees 20,000 g, but his history of Hill has only `transferred_in`. The ticket asks for every entry
   back to the registration. This is the open question in NOTES.md.
3. **Unused bags can't go back to the depot once any of their collection is spread.** Collect 5 bags and spread
   1, and the clerk's cancel gets 409 `already_spread`. No route takes back the other 4, which go on counting.
4. **Bags can't be recorded late on land that's been passed on.** Ann spreads 5 bags in 2027 without recording
   it, and Hill passes to Bob in 2028. The late record gets 404 on her farm and 409 `not_collected` on his, so
   she stays 115,000 g overdrawn unless the land or the shed is moved again.
5. **Correcting a crop's residue doesn't reach the fields that have it already.** Peas are entered with no
   residue, planted, and corrected to `[30]` in the same season. Next season that hectare has `beans_g` 0, not
   30,000. Each such field's crop has to be recorded again, and nothing says which they are.
6. **A full farm is frozen for good, and holds up others.** At 100,000 entries, its land can't be passed on or
   withdrawn, and the clerk is shown 6 bags and refused 1. Bob had passed it part of a field, so his own load
   can't be canceled either (409).
7. **A transfer can make a farm too large for the depot.** A farm has 401 fields with 100 seasons of the longest
   tables, and can still collect. It's passed 99 fields with 80 seasons (201), and a collection then gets 413.
8. **Reading all of a very long field history takes minutes.** With 100,000 entries on one field and the default
   `limit`, it took 189 s. The same entries in the farm's history took 1 s.

The tickets have already accepted the rules behind these, which still happen:

- A field with no crop yet holds back no transfer or withdrawal. Ann keeps last season's 5 bags, and Bob gets
  5 more on planting her field. A farmer who's 110,000 g overdrawn has the overfed field withdrawn, then
  plants their other hectare, and may collect 5 bags.
- Combining 1 ha of last season's beans with 9 bare ha, and dividing it off again, raises its maize's
  allowance from 90 kg to 117 kg.
- On that combined field, late maize with `replace` removes the beans' 30,000 g, and can't be undone:
  recording the beans again gives 300,000 g.
- A farmer can collect all 5 bags, and then meet the whole need with manure.
- Manure whose table is `[0, 100]` is never refused, even 1,000 tonnes on a hectare that's already fed.
