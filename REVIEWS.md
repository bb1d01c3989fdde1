# Reviews

## 2027-01-08, at 82b835f: no bug found

### What was tried
All of it was on the built server, with README.md's people and catalog unless it says otherwise.

- **A model written for this review.** 21,000 random steps on three farms took in every kind of change and
  cancel, late records, new seasons and restarts. Every status, field and allowance agreed, to the gram. So
  did 1,815 fields' histories, each read by its farmer and the clerk in pages of three sizes.
- **Strangers.** Every farm route with no token, as another farmer and as the admin, and Ann's ids under
  Bob's name. Old tokens and passwords after a reset.
- **Repeats and races.** An `Idempotency-Key` sent again, with another body, and after a restart. 32 copies
  of a collection, a spreading and a cancel, 16 at a time.
- **Crashes.** 15 kills during transfers and spreadings lost none of 7,787 acknowledged changes, and split no
  transfer. A second server on the same data, and a data file cut short, are both refused at the start.
- **Odd input.** Names, passwords, numbers, release tables and cursors, and the largest areas and weights.
- **The limits.** 4,000 recuts, 100,000 entries, 300 transfers of 500 fields, 6,000 lots in a shed, and 500
  fields with 80 seasons. With 200 callers reading a 90,000-entry history, the clerk was served in 0.01 s.

### For the owner to decide
These follow from what README.md and NOTES.md say, so they aren't counted as bugs. Each was seen, and could
hurt someone.

1. **An agronomist who farms can raise their own allowance through the catalog.** One had spread all 5 bags
   for their hectare of maize. They set maize's need to 1,200, were issued 47 more bags, and set it back. The
   farm then shows as overdrawn, but no history says who changed the catalog.
2. **A field's new farmer can't find the load behind its `manure_g`.** Hill gets 10,000 kg of manure and passes
   to Bob. He sees 20,000 g, but his history of Hill has only `transferred_in`. The ticket asks for every entry
   back to the registration. This is the open question in NOTES.md.
3. **Unused bags can't go back to the depot once any of their collection is spread.** Collect 5 bags and spread
   1, and the clerk's cancel gets 409 `already_spread`. No route takes back the other 4, which go on counting.
4. **Bags can't be recorded late on land that's been passed on.** Ann spreads 5 bags in 2027 without recording
   it, and Hill passes to Bob in 2028. The late record gets 404 on her farm and 409 `not_collected` on his, so
   she stays 115,000 g overdrawn unless the land or the shed is moved again.
5. **Correcting a crop's residue doesn't reach the fields that have it already.** Peas are entered with no
   residue, planted, and corrected to `[30]` in the same season. Next season that hectare has `beans_g` 0, not
   30,000. Each such field's crop has to be recorded again, and nothing says which they are.
6. **A full farm is frozen for good, and holds up others.** At 100,000 entries, its land can't be passed on or
   withdrawn, and the clerk is shown 6 bags and refused 1. Bob had passed it part of a field, so his own load
   can't be canceled either (409).
7. **A transfer can make a farm too large for the depot.** A farm has 401 fields with 100 seasons of the longest
   tables, and can still collect. It's passed 99 fields with 80 seasons (201), and a collection then gets 413.
8. **Reading all of a very long field history takes minutes.** With 100,000 entries on one field and the default
   `limit`, it took 189 s. The same entries in the farm's history took 1 s.

The tickets have already accepted the rules behind these, which still happen:

- A field with no crop yet holds back no transfer or withdrawal. Ann keeps last season's 5 bags, and Bob gets
  5 more on planting her field. A farmer who's 110,000 g overdrawn has the overfed field withdrawn, then
  plants their other hectare, and may collect 5 bags.
- Combining 1 ha of last season's beans with 9 bare ha, and dividing it off again, raises its maize's
  allowance from 90 kg to 117 kg.
- On that combined field, late maize with `replace` removes the beans' 30,000 g, and can't be undone:
  recording the beans again gives 300,000 g.
- A farmer can collect all 5 bags, and then meet the whole need with manure.
- Manure whose table is `[0, 100]` is never refused, even 1,000 tonnes on a hectare that's already fed.

## 2027-01-08, at c167e06: no bug found

### What was tried
This review looked where the one above didn't. It used the built server, except that anything with the clock
ran the same code in a scene.

- **Older data.** Random work was saved by the builds at 9b0176e, 7fbe035, e5e920c and 60629b3, and upgraded
  in steps and all at once. Every field, allowance and history then matched the same work done on today's
  build alone. The first build refuses today's data, and leaves it intact.
- **Different changes at once.** Twelve callers made some 15,000 changes of every kind to three farms, while
  seasons were opened. Making them again one by one, in the histories' order, gave the same farms.
- **Canceling everything.** After each of those runs, every withdrawal and spreading was canceled in random
  order. That left just the beans' nitrogen on the land, and all that was collected in the sheds.
- **Names and keys.** 27 odd members' names, many outside ASCII, went through a transfer, a cancel across farms and
  a collection. An `Idempotency-Key` was sent again by another member, after a reset and after a demotion.
- **The machine.** With the clock set back three times, a history kept its order and a cancel found its land.
  A data file that couldn't grow gave 507, lost nothing, and needed no restart. `ADMIN_NAME` set to a
  farmer's name gave her nothing.
- **Size.** 500 farms of 10 fields, with 20 seasons and a full catalog, took about 210 MB and restarted in
  1.2 s. A cancel among 89,000 loads of the longest table, through 9,000 parts, took 0.2 s.

### For the owner to decide
Each was seen, and could hurt someone. They aren't counted as bugs, since an owner could fairly accept them,
or they need a farm that nobody would have. The numbers go on from the list above.

9. **A retry is safe for only a day,** and README.md gives no limit. A collection of 1 bag and a load of
   10,000 kg were sent again with the same `Idempotency-Key`. After 23 hours nothing changed. After 25 both
   were recorded twice, so `unspread_g` was 46,000 and `manure_g` 40,000.
10. **A cancel or a withdrawal ignores its body,** though a spreading or a collection refuses a field that it
    doesn't know. A clerk who cancels a collection of 5 bags with `{"bags":1}` gets 201, and all 5 stop
    counting. A withdrawal with `{"area_m2":100}` takes the whole hectare.
11. **Bags that were issued at a mistyped strength can't be put right.** Urea is entered as 4.6%, 8 bags are
    issued for a hectare of maize, and it's corrected to 46%. They hold 184,000 g but count as 18,400, so the
    clerk is offered 4 more. Canceling them and issuing the 8 again gets 409 `over_allowance`. Unlike a
    spreading, a collection can't be recorded over the allowance, or for an earlier season.
12. **A farmer can hide manure on a sliver.** 60 tonnes on a hectare of maize leaves 0 bags. If Ann divides
    off 1 m² and records it all there with `over_allowance`, she keeps all 5, and `overdrawn_g` is 0.
13. **Changing a bean crop's need drops its residue,** unless that's sent again. After `PUT /crops/beans` with
    just `{"need_kg_per_ha":25}`, a hectare of them has `beans_g` 0 next season, and not 30,000.
14. **A late record takes any earlier number as its season.** A load of 10,000 kg for `"season":27`, meant as
    2027, gets 201. In 2028 its field has `manure_g` 0, and not 10,000.
15. **Names that look alike are different.** Anyone can join as `аnn`, with a Cyrillic а, beside `ann`. The
    catalog keeps `urea`, `Urea` and `urea ` apart. It can't take `NPK 15/15/15` at all (400 `odd_path`).
16. **Nonstop changes to a very large farm take gigabytes of disk.** One farm had 500 fields with 40 seasons
    of the longest tables, and another had 89,000 entries, which is about 40 MB in all. Loads sent to the
    first, 8 at a time, took the data folder past 14 GB in under two minutes, when the run was stopped. From
    6.5 GB, a restart took 22 s and freed the space. With 10 seasons of three-season tables, it stayed under
    200 MB.
