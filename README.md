# Field Nitrogen Allowance

This is an HTTP service for a farming cooperative that supplies subsidized fertilizer, and wants no field to
get more nitrogen than its crop can use. Agronomists enter what each crop needs and what each product
contains. Farmers record what they plant and spread. The service counts that, along with what earlier
seasons' manure and bean crops still release, and tells the depot's clerk how many whole bags a farmer may
still collect.

## Start the server

    stet build
    ADMIN_NAME=admin ADMIN_PASSWORD='a long password' tmp/main

The server makes the admin's account from those two settings. It listens on `HOST` and `PORT`
(127.0.0.1:8080), and keeps its data in `DATA` (data/). When you deploy it, set `HOSTS` to its public names.
`GET /healthz` needs no token, and answers 200 while the server is up.

## Try its main job

Run this in another shell. The admin makes Agnes an agronomist and Clem a clerk. Agnes opens a season, fills
the catalog, and registers a hectare called Hill for Ann.

```sh
call() { curl -s -X "$2" "127.0.0.1:8080$3" -H "Authorization: Bearer $1" ${4:+--json "$4"}; echo; }
pick() { sed "s/.*\"$1\":\"\([^\"]*\)\".*/\1/"; }
token() { curl -s "127.0.0.1:8080$1" -d "name=$2" -d 'password=a long password' | pick token; }

admin=$(token /login admin) agnes=$(token /join agnes) clem=$(token /join clem) ann=$(token /join ann)
call "$admin" PUT /members/agnes/role '{"role":"agronomist"}'
call "$admin" PUT /members/clem/role '{"role":"clerk"}'

call "$agnes" PUT /season '{"season":2027}'
call "$agnes" PUT /crops/maize '{"need_kg_per_ha":120}'
call "$agnes" PUT /fertilizers/urea '{"nitrogen_percent":46,"bag_kg":50}'
call "$agnes" PUT /manures/cattle '{"nitrogen_percent":0.5,"release_percent":[40,20,10]}'
hill=$(call "$agnes" POST /farmers/ann/fields '{"name":"Hill","area_m2":10000}' | pick field)
```

Ann plants maize, which needs 120 kg of nitrogen, and spreads manure that gives it 20 kg this season. A bag
of urea holds 23 kg, so she may collect 4. Clem hands her 3, and she spreads 2 of them.

```sh
call "$ann" POST "/farmers/ann/fields/$hill/plantings" '{"crop":"maize"}'
call "$ann" POST "/farmers/ann/fields/$hill/manure" '{"product":"cattle","kg":10000}'
call "$clem" GET /farmers/ann/allowance    # 4 bags
call "$clem" POST /farmers/ann/collections '{"product":"urea","bags":3}'
call "$ann" POST "/farmers/ann/fields/$hill/depot-fertilizer" '{"product":"urea","kg":100}'

call "$ann" GET "/farmers/ann/fields/$hill"
call "$clem" GET /farmers/ann/allowance
```

The last two replies are shown below, though your ids will differ. A name that ends in `_g` is a number of
whole grams, and all but `weight_g` are grams of nitrogen.

### What a field shows

```json
{
  "id": "0667…a1", "name": "Hill", "area_m2": 10000, "season": 2027, "crop": "maize",
  "need_g": 120000, "manure_g": 20000, "beans_g": 0, "fertilizer_g": 46000,
  "allowance_g": 54000, "excess_g": 0, "later_seasons_g": [10000, 5000], "recorded_g": 81000
}
```

- `season` is the current season, and `crop` is what's planted in it, or null.
- `need_g` is what that crop needs on the field's `area_m2` square meters.
- `manure_g` is what manure releases this season, whenever it was spread.
- `beans_g` is what earlier seasons' bean crops release this season.
- `fertilizer_g` is what has been spread as fertilizer this season, from the depot or elsewhere.
- `allowance_g` is what the crop can still use, which is its need less those three. If they come to more than
  the need, it's 0, and `excess_g` is the surplus.
- `later_seasons_g` is what manure and beans will release in each season to come, starting with the next.
- `recorded_g` is all that's recorded for this land, for past seasons, this one and later ones. It leaves out
  the part of a manure that its table never releases.

### What an allowance shows

```json
{
  "season": 2027, "bags": {"urea": 1}, "remaining_g": 31000, "overdrawn_g": 0, "unspread_g": 23000,
  "unspread": [
    {"collection": "0667…f4", "season": 2027, "product": "urea", "weight_g": 50000, "nitrogen_g": 23000}
  ]
}
```

- `bags` has, for each fertilizer in the catalog, the most whole bags that fit in `remaining_g`. **The counts
  are alternatives,** since each would use up the same allowance. So `{"npk": 12, "urea": 1}` would mean 12
  bags of npk or 1 of urea, and not both.
- `remaining_g` is what the farmer may still collect this `season`. It's what their crops need beyond manure
  and beans, less the fertilizer that they've spread this season, less `unspread_g`. If that's below 0, it
  shows as 0, and `overdrawn_g` says how far below.
- `unspread_g` is the nitrogen in their *shed*, which means the bags that they've collected and not yet spread.
- `unspread` lists those bags in lots, oldest first. Each has the id and the season of its collection, the
  weight of the product that's left (`weight_g`), and the nitrogen in that (`nitrogen_g`).

## Use the routes

Send your token as `Authorization: Bearer …`, and a body as JSON. Kilograms and percentages take three decimal
places. Each change to a farm replies 201 with its new entry in the farm's history. An error is
`{"error": code, "message": …}`. The *staff* are the clerks and the agronomists.

### Join and appoint staff

| Route | Who | Body |
|-|-|-|
| `POST /join`, `POST /login` | anyone | `name` (not an email address), `password` |
| `POST /logout` | any member | |
| `POST /password` | any member | `password`, `new_password` |
| `PUT /members/:name/role` | admin | `role`: `farmer`, `clerk` or `agronomist` |
| `PUT /members/:name/password` | admin, for anyone else | `new_password` |
| `GET /healthz` | anyone | |

Joining or logging in replies with a `token`. When the admin resets a password, the old one and all of that
member's tokens stop working.

### Open a season and fill the catalog

| Route | Who | Body |
|-|-|-|
| `GET /catalog` | any member | |
| `PUT /season` | agronomist | `season` |
| `PUT /crops/:name` | agronomist with no land | `need_kg_per_ha`, and for beans `residue_kg_per_ha`, a list for the seasons after their own |
| `PUT /fertilizers/:name` | agronomist with no land | `nitrogen_percent`, `bag_kg` |
| `PUT /manures/:name` | agronomist with no land | `nitrogen_percent`, and `release_percent`, a list that starts with the season of spreading |

**The catalog needs an agronomist with no land.** One who has a field gets 403 `not_allowed` for adding or
changing a crop, a fertilizer or a manure, since their own allowance depends on those. Withdrawn land
doesn't count. They can still open a season, and work on other farms.

If `residue_kg_per_ha` is left out, an existing crop keeps its residue, and a new one has none. A list
replaces it, so `[]` clears it, and `null` gets 400. The reply shows the crop as it now stands.

### Lay out the fields

From here on, every route is under `/farmers/:name`.

| Route | Who | Body |
|-|-|-|
| `GET /fields`, `GET /fields/:id` | the farmer, staff | |
| `POST /fields` | agronomist | `name`, `area_m2` |
| `PUT /fields/:id` | agronomist | the corrected `name` and `area_m2` |
| `POST /fields/:id/divide` | the farmer, agronomist | `parts`, each with `name` and `area_m2` |
| `POST /fields/combine` | the farmer, agronomist | `fields` (their ids), `name` |

The nitrogen goes with the land. A division's parts have to add up to the field, and share its nitrogen by
area, with the odd grams going to the later parts. Fields can be combined only if they have the same crop
this season, or all have none.

### Plant and spread

| Route | Who | Body |
|-|-|-|
| `POST /fields/:id/plantings` | the farmer, agronomist | `crop`, and optionally `season` and `replace` |
| `POST /fields/:id/manure`, `…/depot-fertilizer`, `…/other-fertilizer` | the farmer, agronomist | `product`, `kg`, and optionally `season` and `over_allowance` |

The depot's fertilizer comes out of the farmer's shed, so no more can be spread than was collected. Other
fertilizer is what they got elsewhere. A spreading that gives the crop more this season than it can use gets
409 `over_allowance`. If it says `"over_allowance": true`, it's recorded anyway, since nitrogen that's on the
land has to be counted.

**A planting or a spreading can be recorded for up to 20 seasons before the current one,** even if that's
before the cooperative's first. No table reaches further, so an earlier `season` gets 409 `distant_season`,
with the current one in the message. Older entries stay, and a spreading of any age can be canceled.

A crop that's recorded late, for an earlier season, covers the whole field as it is now, even if that
was several fields then. It replaces what that season's crop left on all of it. If that would remove any
nitrogen, it gets 409 `would_replace`, with the grams in the message, unless it says `"replace": true`.

### Hand out bags

| Route | Who | Body |
|-|-|-|
| `GET /allowance` | the farmer, staff | |
| `POST /collections` | clerk | `product`, `bags` |

A collection of more bags than the allowance shows gets 409 `over_allowance`.

### Pass land on or withdraw it

| Route | Who | Body |
|-|-|-|
| `POST /transfers` | agronomist | `to` (a member's name), `fields` (1 to 500 ids), and optionally `with_shed` |
| `POST /fields/:id/withdraw` | agronomist | empty, or `{}` |

A **transfer** moves each field with its id, name, area, crop and all of its nitrogen, this season's
fertilizer included. So **a field's surplus fertilizer counts against its new farmer.** Bags stay behind
unless `with_shed` is true, which moves the whole shed. The farms get a `transferred_out` and a
`transferred_in` entry. Neither can be canceled, so pass the land back instead.

A **withdrawal** takes a field out of the cooperative, with its nitrogen. Canceling its entry, in any
season, brings the field back as it left, with each release still due in its original season.

Either gets 409 `extra_allowance` if it would raise the sum of its farmers' `remaining_g`, as when land
goes and its bags stay. No agronomist may move land from or to their own farm.

### Read a history

| Route | Who |
|-|-|
| `GET /history?limit=&from=` | the farmer, staff |
| `GET /fields/:id/history?limit=&from=` | the farmer, staff |

A farm's history has an entry for every change to it. Both routes reply `{"entries": […], "next": …}`, with
the newest first. `limit` is 1 to 200, or 50 if it's left out. Send `next` as `from` to get the following
page, until it's null.

A field's history lists every entry that names the field, or one that it was made from, and the cancels of
those entries. It leaves out collections, and work on a division's other parts unless they were later
combined into this field. Each entry reads just as it does in the farm's history, so **its amounts aren't
scaled to this field's share.** A field that the farm doesn't have now gets 404.

If the land has changed hands, the staff get its entries from every farm. **A farmer gets only those on
their own farm,** so they have to ask the staff about a load that an earlier farmer spread.

### Cancel a mistake

| Route | Who | Body |
|-|-|-|
| `POST /history/:id/cancel` | clerk for a collection, agronomist for a spreading or a withdrawal | empty, or `{}` |

The `:id` is the mistaken entry's. That stays in the history, and the cancel adds another. A **collection
can be canceled** only while all of it is in its collector's shed.

A **spreading is canceled** on the farm where it was recorded, and comes off its land wherever that is
now. The depot's bags go back to the shed that they were spread from. Each other farm that loses nitrogen
gets a `canceled` entry too, and every entry's `removed_g` is what that farm lost in all, which is
negative if it gained. The cancel gets 403 if any of the land is on the agronomist's own farm, and
otherwise 409 `land_withdrawn` while any of it is withdrawn.

**A cancel and a withdrawal are both all or nothing.** Any body but an empty one or `{}` gets 400 and changes
nothing, and one with a field, such as `{"bags":1}`, gets `unknown_name`. To withdraw part of a field, divide
it first.

### Retry a change

Send an `Idempotency-Key` header to make a change **safe to retry for 30 days** from when it was made. In
that time, the same request from the same member gets the first reply and changes nothing, across restarts
and new logins. **After the 30 days the key is forgotten, and the request is recorded as a new change,** so
look in the history before sending one that old. A key saved by an older build may last only a day.

- Another request with a key that's in use gets 409 `key_reused`. A refused request doesn't use up its key.
- If the member's role has changed since, a retry gets 409 `already_done`, and changes nothing.
- A member may have 3,000,000 keys in any 30 days. Past that, a request with a new key gets 429 `too_many`.
- Keys are kept in memory with their replies. Once the server's memory is 70% full, a new key gets 507 if
  its member has 1,000 already, unless that's the admin.

## What's proved and what's only tested

`stet prove` checks the proofs, which hold for every input. `stet test --scripts` runs the tests.

### Proved of the calculations

These are proved of the functions that work out each answer, whenever they finish without an internal
error (a panic). That the routes give them the right values, and save and send what they return, is only
tested. Where a rule says when a change is refused, it takes for granted that the caller may make it, that
its body is valid, that its crop and product exist, that its season is the current one or one of the 20
before, and that each farm stays within the limits in NOTES.md.

- **Dividing and combining** change neither a farm's area nor its nitrogen, in all or for any one source
  and season, and leave the other fields and the shed alone. Of each amount that's recorded for a field, a
  part gets its share by area, rounded down, and at most one odd gram for each part before it. A combined
  field gets just what its fields had. A division is accepted exactly when its parts add up to the
  field, and a combination when its fields exist, have the same crop and aren't too large together.
  They can still change the farmer's allowance, by evening the nitrogen out (see NOTES.md).
- **A transfer** changes neither the nitrogen nor the area of its two farms together. Each field arrives just
  as it left, and no other changes. Bags move only with `with_shed`, and then all do, in order of collection.
- **A withdrawal** takes just that field off the farm. If it's canceled, the field comes back as it left.
- **Neither a transfer nor a withdrawal** raises the sum of its farmers' `remaining_g`, and each is refused
  only for that, or for a missing field. That goes by the crops recorded at the time. A field with no crop
  yet adds nothing to the sum, so once it's planted they may get more than they would have without the move.
- **A load of manure** releases what its table says, and never more than it contained.
- **A planting** puts what its crop's table says on that field, in place of what any other crop of that
  season left. It changes no other nitrogen, and never displaces a later season's crop. On a field that
  exists, it's refused exactly when it's for an earlier season whose crop left nitrogen there, and doesn't
  say `replace`. That's so even if the new crop would leave as much.
- **A late record** takes no gram off any field, unless it's a planting that says `replace`.
- **A field's later seasons** are shown with just what's recorded as due in each.
- **A spreading** all goes on the field that's named, and no other field changes. In the current season,
  it's refused exactly when the field or the bags are missing, or when it's more than the crop can use and
  doesn't say `over_allowance`. For manure, that counts only this season's release, and not later ones.
- **The clerk's count** is the most whole bags that fit in the farmer's allowance. A collection is
  refused exactly when it doesn't fit, and never leaves more in the shed than the crops can still use.
- **Spreading collected bags** takes just that weight of that product out of the shed, and in the current
  season leaves the farmer's allowance exactly as it was.
- **Canceling a spreading** takes off exactly its grams in all, and only from fields that now have its land.
  Its bags go back to the shed. If a field doesn't hold its share, the cancel fails. It's only tested that
  each field's share is the right size and is there to take, that the cancel finds the right entries and
  farms and notices withdrawn land, and that it changes each farm once.
- **Canceling a collection** is accepted exactly when all of it is in the shed, and removes no other bags.
- **Only its farmer and the staff are let in to a farm,** and nobody is staff on their own farm. Others get
  the same refusal as for a farmer who doesn't exist. Only a clerk may issue bags or take them back, only
  an agronomist may register, transfer or withdraw land or correct fieldwork, and a clerk may not record
  fieldwork. That each route asks for the right permission is only tested.
- **A field's history** shows each entry that it finds to that entry's farmer and the staff, and to nobody
  else. Finding the entries, each once, and putting them in pages is only tested.

### Proved or checked for the whole server

**Proved for every route,** and also checked on every change: only the admin gives roles, only an
agronomist changes the catalog or the season, nobody changes the catalog while they have a field, and no
season is skipped or reopened. Only its farmer or the staff change a farm, each change adds to its history,
no entry is edited or removed, and each new entry is for the current season or one of the 20 before. That
a landless agronomist's change and work within the 20 are accepted is only tested.

**Checked on every change,** and not proved: a farm's nitrogen and area move by just what its new
history entry says, what one farm passes on another receives, no farm cancels an entry twice, farms and
the catalog stay within their limits, and a farmer never takes the last 10,000 entries or 1,000 parts of
their farm, which are kept for the staff.

**Checked by the compiler:** only `POST /password` and the admin's reset call the library's functions for
changing and setting a password. Who may use those routes, and that old tokens stop working, is only tested.

### Only tested

- A cancel leaves each field as if the spreading had never been recorded.
- A cancel or a withdrawal refuses a body that asks for something else.
- A crop keeps a residue that's left out of a change to it.
- A retry within 30 days isn't recorded twice.
- No reply to another farmer depends on a farm, and the staff can find whoever joins.
- Endless divisions neither fill the server nor stop a cancel.
- Requests that arrive at the same time keep to the same rules.
- The data survives crashes and disk faults, in which a request changes all of its farms or none.

The whole server is also compared, to the gram, with a plain model of three farms. That covers uneven
divisions, work for an earlier season, changes to the catalog, corrected areas, transfers, withdrawals and
every kind of cancel, and each field's history, as its farmer and the staff read it in pages of many sizes.

## The fine print

NOTES.md has the rules that must always hold, and the smaller ones that this page leaves out.

### Accepted limits

- **Leftover bags can't go back once any of their collection is spread.** They go on counting against the
  farmer.
- **Bags that were issued at a mistyped strength keep it** when the catalog is corrected. If their collection
  is canceled, they can be issued again only as far as they fit in the allowance.
- **Bags can't be recorded late on land that was passed on without them.** They go on counting against the
  old farmer, unless the land or the shed is moved again.
- **A corrected residue doesn't reach fields that are already planted.** Each one's crop has to be recorded
  again.
- **Manure that's recorded on a sliver with `over_allowance` costs almost no allowance.** A farmer who divides
  off 1 m² and records a whole load there loses only what that square meter needed.
- **Nothing records who changed the catalog.**
- **Names that look alike are different,** such as `urea` and `Urea` in the catalog, or a member `ann` and
  one whose first letter is Cyrillic. **A catalog name can't have a slash,** so `NPK 15/15/15` gets 400.
- **A full farm takes no more changes.** At 100,000 entries its land can't even be passed on, and another
  farm's spreading on that land can't be canceled.
- **A huge farm can become too large to change, or take gigabytes of disk.** With 500 fields and 100 seasons
  of the longest tables, its changes get 413. With 40 seasons, nonstop changes have taken over 14 GB in two
  minutes. A restart frees that space.

### Size and speed

A farm is saved as one row, so a change takes longer as the farm grows. With 500 fields and the longest
tables, that's about 0.2 s after 40 seasons and 0.5 s after 80.
A cancel also reads its land's divisions, combinations and spreadings of that season. That takes about
0.2 s for each full history that the land has been through, and up to 0.3 s more for each other such
40-season farm that it changes. Other changes wait meanwhile. A transfer or a cancel is refused, and changes
nothing, if it needs more than 20 s or 2 GB of memory, or would write more than 1 GB.

3,000,000 keys with short replies take about 1 GB of memory and as much disk, and add 10 s to a restart.

Each page of a field's history goes through all of that history. That takes about 0.15 s for 100,000
entries, or 0.4 s if each of them made a field, and other requests are served meanwhile. A page is refused
if it needs more than 30 s or 2 GB.
