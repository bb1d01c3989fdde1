# Field Nitrogen Allowance

An HTTP service for a farming cooperative. It meters fertilizer and manure against each field's
nitrogen allowance, counts what earlier seasons' manure and bean crops still release, and tells the
depot clerk how many whole bags a farmer may still collect.

- A **field's allowance** is its crop's need, less what manure, beans and fertilizer give it this season.
- A **farmer's allowance** is what their crops need beyond manure and beans, less the fertilizer that
  they've spread this season, less the bags that they've collected and not yet spread.

NOTES.md has the rules, and the choices made where the spec is silent.

## Running it

    stet build
    ADMIN_NAME=admin ADMIN_PASSWORD='a long password' tmp/main

It listens on `HOST` and `PORT` (127.0.0.1:8080), and keeps its data in `DATA` (data/). Set `HOSTS`
to its public names when you deploy it. In another shell:

```sh
call() { curl -s -X "$2" "127.0.0.1:8080$3" -H "Authorization: Bearer $1" ${4:+--json "$4"}; echo; }
pick() { sed "s/.*\"$1\":\"\([^\"]*\)\".*/\1/"; }
token() { curl -s "127.0.0.1:8080$1" -d "name=$2" -d 'password=a long password' | pick token; }

admin=$(token /login admin) agnes=$(token /join agnes) clem=$(token /join clem) ann=$(token /join ann)
call "$admin" PUT /members/agnes/role '{"role":"agronomist"}'
call "$admin" PUT /members/clem/role '{"role":"clerk"}'

call "$agnes" PUT /season '{"season":2027}'
call "$agnes" PUT /crops/maize '{"need_kg_per_ha":120}'
call "$agnes" PUT /fertilizers/urea '{"nitrogen_percent":46,"bag_kg":50}'
call "$agnes" PUT /manures/cattle '{"nitrogen_percent":0.5,"release_percent":[40,20,10]}'
hill=$(call "$agnes" POST /farmers/ann/fields '{"name":"Hill","area_m2":10000}' | pick field)

call "$ann" POST "/farmers/ann/fields/$hill/plantings" '{"crop":"maize"}'
call "$ann" POST "/farmers/ann/fields/$hill/manure" '{"product":"cattle","kg":10000}'
call "$clem" GET /farmers/ann/allowance    # 100 kg of nitrogen, which is 4 bags
call "$clem" POST /farmers/ann/collections '{"product":"urea","bags":3}'
call "$ann" POST "/farmers/ann/fields/$hill/depot-fertilizer" '{"product":"urea","kg":150}'
call "$clem" GET /farmers/ann/allowance    # 1 bag, as it was before she spread them
call "$ann" GET "/farmers/ann/fields/$hill/history"    # the urea, the manure, the maize, and Hill itself

bob=$(token /join bob)
call "$agnes" POST /farmers/ann/transfers '{"to":"bob","fields":["'"$hill"'"]}'
call "$bob" GET /farmers/bob/allowance     # Hill's 1 bag is now his
call "$ann" GET /farmers/ann/allowance     # and she has none
```

## Routes

| Route | Who | Body |
|-|-|-|
| `POST /join`, `/login` | anyone | `name` (not an email address), `password`. The reply has a bearer `token` |
| `POST /logout`, `/password` | any member | for the second, `password` and `new_password` |
| `PUT /members/:name/role` | admin | `role`: `farmer`, `clerk` or `agronomist` |
| `PUT /members/:name/password` | admin, for anyone else | `new_password`. The old one and all of that member's tokens stop working |
| `GET /catalog` | any member | |
| `PUT /season` | agronomist | `season` |
| `PUT /crops/:name` | agronomist with no land | `need_kg_per_ha`, and for beans `residue_kg_per_ha`, a list for the seasons after their own |
| `PUT /fertilizers/:name` | agronomist with no land | `nitrogen_percent`, `bag_kg` |
| `PUT /manures/:name` | agronomist with no land | `nitrogen_percent`, and `release_percent`, a list that starts with the season of spreading |

**The catalog needs an agronomist with no land.** One who has a field gets 403 `not_allowed` for adding or
changing a crop, a fertilizer or a manure, since their own allowance depends on those. Withdrawn land
doesn't count. They can still open a season, and work on other farms.

If `residue_kg_per_ha` is left out, an existing crop keeps its residue, and a new one has none. A list
replaces it, so `[]` clears it, and `null` gets 400. The reply shows the crop as it now stands.

The rest are under `/farmers/:name`. Staff are clerks and agronomists.

| Route | Who | Body |
|-|-|-|
| `GET /allowance`, `/fields`, `/fields/:id` | the farmer, staff | |
| `GET /history?limit=&from=`, `/fields/:id/history?limit=&from=` | the farmer, staff | |
| `POST /fields`, `PUT /fields/:id` | agronomist | `name`, `area_m2` |
| `POST /fields/:id/plantings` | the farmer, agronomist | `crop`, and optionally `season` and `replace` |
| `POST /fields/:id/manure`, `…/depot-fertilizer`, `…/other-fertilizer` | the farmer, agronomist | `product`, `kg`, and optionally `season` and `over_allowance` |
| `POST /fields/:id/divide` | the farmer, agronomist | `parts`, each with `name` and `area_m2` |
| `POST /fields/combine` | the farmer, agronomist | `fields` (their ids), `name` |
| `POST /transfers` | agronomist | `to` (a member's name), `fields` (1 to 500 ids), and optionally `with_shed` |
| `POST /fields/:id/withdraw` | agronomist | empty, or `{}` |
| `POST /collections` | clerk | `product`, `bags` |
| `POST /history/:id/cancel` | clerk for a collection, agronomist for a spreading or a withdrawal | empty, or `{}` |

Each change to a farm replies with its new history entry. Kilograms and percentages take three decimal
places, and a name that ends in `_g` is whole grams. An error is `{"error": code, "message": …}`.

**A cancel and a withdrawal are both all or nothing.** Any body but an empty one or `{}` gets 400 and changes
nothing, and one with a field, such as `{"bags":1}`, gets `unknown_name`. To withdraw part of a field, divide
it first.

**A planting or a spreading can be recorded for up to 20 seasons before the current one,** even if that's
before the cooperative's first. No table reaches further, so an earlier `season` gets 409 `distant_season`,
with the current one in the message. Older entries stay, and a spreading of any age can be canceled.

A crop that's recorded late, for an earlier season, covers the whole field as it is now, even if that
was several fields then. It replaces what that season's crop left on all of it. If that would remove any
nitrogen, it gets 409 `would_replace`, with the grams in the message, unless it says `"replace": true`.

## Retrying a change

Send an `Idempotency-Key` header to make a change **safe to retry for 30 days** from when it was made. In
that time, the same request from the same member gets the first reply and changes nothing, across restarts
and new logins. **After the 30 days the key is forgotten, and the request is recorded as a new change,** so
look in the history before sending one that old. A key saved by an older build may last only a day.

- Another request with a key that's in use gets 409 `key_reused`. A refused request doesn't use up its key.
- If the member's role has changed since, a retry gets 409 `already_done`, and changes nothing.
- A member may have 3,000,000 keys in any 30 days. Past that, a request with a new key gets 429 `too_many`.
- Keys are kept in memory with their replies. Once the server's memory is 70% full, a new key gets 507 if
  its member has 1,000 already, unless that's the admin.

## A field's history

`GET /farmers/:name/fields/:id/history` lists every entry that names the field, or one that it was made
from, and the cancels of those entries. It leaves out collections, and work on a division's other parts
unless they were later combined into this field. A field that the farm doesn't have now gets 404.

Like the farm's history, it replies `{"entries": […], "next": …}` with the newest first. `limit` is 1 to
200, or 50 if it's left out. Send `next` as `from` to get the following page, until it's null. Each entry
reads just as it does there, so **its amounts aren't scaled to this field's share.**

If the land has changed hands, the staff get its entries from every farm. **A farmer gets only those on
their own farm,** so they have to ask the staff about a load that an earlier farmer spread.

## When land changes hands

A **transfer** moves each field with its id, name, area, crop and all of its nitrogen, this season's
fertilizer included. So **a field's surplus fertilizer counts against its new farmer.** Bags stay behind
unless `with_shed` is true, which moves the whole shed. The farms get a `transferred_out` and a
`transferred_in` entry. Neither can be canceled, so pass the land back instead.

A **withdrawal** takes a field out of the cooperative, with its nitrogen. Canceling its entry, in any
season, brings the field back as it left, with each release still due in its original season.

Either gets 409 `extra_allowance` if it would raise the sum of its farmers' `remaining_g`, as when land
goes and its bags stay. No agronomist may move land from or to their own farm.

A **spreading is canceled** on the farm where it was recorded, and comes off its land wherever that is
now. The depot's bags go back to the shed that they were spread from. Each other farm that loses nitrogen
gets a `canceled` entry too, and every entry's `removed_g` is what that farm lost in all, which is
negative if it gained. The cancel gets 403 if any of the land is on the agronomist's own farm, and
otherwise 409 `land_withdrawn` while any of it is withdrawn.

## What's proved

These are proved of the functions that work out each answer, whenever they finish without an internal
error (a panic). That the routes give them the right values, and save and send what they return, is only
tested. Where a rule says when a change is refused, it takes for granted that the caller may make it, that
its body is valid, that its crop and product exist, that its season is the current one or one of the 20
before, and that each farm stays within the limits in NOTES.md.

- **Dividing and combining** change neither a farm's area nor its nitrogen, in all or for any one source
  and season, and leave the other fields and the shed alone. Of each amount that's recorded for a field, a
  part gets its share by area, rounded down, and at most one odd gram for each part before it. A combined
  field gets just what its fields had. A division is accepted exactly when its parts add up to the
  field, and a combination when its fields exist, have the same crop and aren't too large together.
  They can still change the farmer's allowance, by evening the nitrogen out (see NOTES.md).
- **A transfer** changes neither the nitrogen nor the area of its two farms together. Each field arrives just
  as it left, and no other changes. Bags move only with `with_shed`, and then all do, in order of collection.
- **A withdrawal** takes just that field off the farm. If it's canceled, the field comes back as it left.
- **Neither a transfer nor a withdrawal** raises the sum of its farmers' `remaining_g`, and each is refused
  only for that, or for a missing field. That goes by the crops recorded at the time. A field with no crop
  yet adds nothing to the sum, so once it's planted they may get more than they would have without the move.
- **A load of manure** releases what its table says, and never more than it contained.
- **A planting** puts what its crop's table says on that field, in place of what any other crop of that
  season left. It changes no other nitrogen, and never displaces a later season's crop. On a field that
  exists, it's refused exactly when it's for an earlier season whose crop left nitrogen there, and doesn't
  say `replace`. That's so even if the new crop would leave as much.
- **A late record** takes no gram off any field, unless it's a planting that says `replace`.
- **A field's later seasons** are shown with just what's recorded as due in each.
- **A spreading** all goes on the field that's named, and no other field changes. In the current season,
  it's refused exactly when the field or the bags are missing, or when it's more than the crop can use and
  doesn't say `over_allowance`. For manure, that counts only this season's release, and not later ones.
- **The clerk's count** is the most whole bags that fit in the farmer's allowance. A collection is
  refused exactly when it doesn't fit, and never leaves more in the shed than the crops can still use.
- **Spreading collected bags** takes just that weight of that product out of the shed, and in the current
  season leaves the farmer's allowance exactly as it was.
- **Canceling a spreading** takes off exactly its grams in all, and only from fields that now have its land.
  Its bags go back to the shed. If a field doesn't hold its share, the cancel fails. It's only tested that
  each field's share is the right size and is there to take, that the cancel finds the right entries and
  farms and notices withdrawn land, and that it changes each farm once.
- **Canceling a collection** is accepted exactly when all of it is in the shed, and removes no other bags.
- **Only its farmer and the staff are let in to a farm,** and nobody is staff on their own farm. Others get
  the same refusal as for a farmer who doesn't exist. Only a clerk may issue bags or take them back, only
  an agronomist may register, transfer or withdraw land or correct fieldwork, and a clerk may not record
  fieldwork. That each route asks for the right permission is only tested.
- **A field's history** shows each entry that it finds to that entry's farmer and the staff, and to nobody
  else. Finding the entries, each once, and putting them in pages is only tested.

**Proved for every route,** and also checked on every change: only the admin gives roles, only an
agronomist changes the catalog or the season, nobody changes the catalog while they have a field, and no
season is skipped or reopened. Only its farmer or the staff change a farm, each change adds to its history,
no entry is edited or removed, and each new entry is for the current season or one of the 20 before. That
a landless agronomist's change and work within the 20 are accepted is only tested.

**Checked on every change,** and not proved: a farm's nitrogen and area move by just what its new
history entry says, what one farm passes on another receives, no farm cancels an entry twice, farms and
the catalog stay within their limits, and a farmer never takes the last 10,000 entries or 1,000 parts of
their farm, which are kept for the staff.

**Checked by the compiler:** only `POST /password` and the admin's reset call the library's functions for
changing and setting a password. Who may use those routes, and that old tokens stop working, is only tested.

**Only tested:** that a cancel leaves each field as if the spreading had never been recorded, that a cancel
or a withdrawal refuses a body that asks for something else, that a crop keeps a residue that's left out,
that a retry within 30 days isn't recorded twice, that no reply to another farmer depends on a farm, that
the staff can find whoever joins, that endless divisions neither fill the server nor stop a cancel,
simultaneous requests, and surviving crashes and disk faults, in which a request changes all of its farms
or none. The whole server is also compared, to the gram, with a plain model of three farms. That covers
uneven divisions, work for an earlier season, changes to the catalog, corrected areas, transfers,
withdrawals and every kind of cancel, and each field's history, as its farmer and the staff read it in
pages of many sizes.

## Size and speed

A farm is saved as one row, so a change takes longer as the farm grows. With 500 fields and the longest
tables, that's about 0.2 s after 40 seasons and 0.5 s after 80. By 100 it's refused as too large.
A cancel also reads its land's divisions, combinations and spreadings of that season. That takes about
0.2 s for each full history that the land has been through, and up to 0.3 s more for each other such
40-season farm that it changes. Other changes wait meanwhile. A transfer or a cancel is refused, and changes
nothing, if it needs more than 20 s or 2 GB of memory, or would write more than 1 GB.

3,000,000 keys with short replies take about 1 GB of memory and as much disk, and add 10 s to a restart.

Each page of a field's history goes through all of that history. That takes about 0.15 s for 100,000
entries, or 0.4 s if each of them made a field, and other requests are served meanwhile. A page is refused
if it needs more than 30 s or 2 GB.
