# Quilt Yardage Calculator
This service tells a quilter how much of each fabric to buy. You save a block design, and may add the quilt's borders, binding and backing. The service adds seam allowances and packs the cut pieces into strips across each fabric's width. It then gives you the yardage and a cutting chart. It speaks HTTP, and keeps its data in Postgres.

## Your first quote
You need Stet, curl 7.82 or later, and Postgres 14 or later. These commands build the service and start it at http://127.0.0.1:8080, with a development database of its own:

    stet build
    kit/bin/with-database tmp/main

In another terminal, join, and keep the token that signs you in:

```sh
TOKEN=$(curl -s 127.0.0.1:8080/join --json '{"name": "ann", "password": "ann sews at night"}' | cut -d'"' -f8)
```

Save a design of 30 blocks, in a plain gold and a one-way stripe. The reply gives its id.

```sh
curl -s 127.0.0.1:8080/designs -H "Authorization: Bearer $TOKEN" --json '{
  "name": "Friendship Star", "blocks": 30, "seam_allowance": "1/4",
  "fabrics": [
    {"name": "gold", "usable_width": 40, "is_directional": false},
    {"name": "stripe", "usable_width": "42 1/2", "is_directional": true}],
  "pieces": [
    {"label": "center", "fabric": "gold", "shape": "square", "width": 4, "per_block": 1},
    {"label": "point", "fabric": "gold", "shape": "half_square_triangle", "width": 4, "per_block": 4},
    {"label": "sashing", "fabric": "stripe", "shape": "rectangle", "width": 2.5, "height": 12, "per_block": 2}]}'
```
```text
{"id":1,"version":1}
```

Ask how much to buy at a shop that cuts quarter yards. The reply also lists every cut and strip, so this picks out the yardage:

```sh
curl -s '127.0.0.1:8080/designs/1/yardage?increment=1/4' -H "Authorization: Bearer $TOKEN" |
  grep -oE '"(fabric|yards)":"[^"]*"'
```
```text
"fabric":"gold"
"yards":"1 3/4"
"fabric":"stripe"
"yards":"1 3/4"
```

Get the cutting chart for the gold. To save it as a file for a spreadsheet, add `-OJ`.

```sh
curl -s '127.0.0.1:8080/designs/1/chart.csv?fabric=gold&increment=1/4' -H "Authorization: Bearer $TOKEN"
```
```text
Fabric,Buy,Strips to cut,Strip length,Piece,Cuts per strip,Across,Along,Rotated,Then
gold,1 3/4 yd,,,,,,,,
gold,,7,4 7/8 in,point,8,4 7/8 in,4 7/8 in,no,cut on one diagonal
gold,,1,4 7/8 in,point,4,4 7/8 in,4 7/8 in,no,cut on one diagonal
gold,,,,center,4,4 1/2 in,4 1/2 in,no,
gold,,3,4 1/2 in,center,8,4 1/2 in,4 1/2 in,no,
gold,,1,4 1/2 in,center,2,4 1/2 in,4 1/2 in,no,
```

So you buy 1 3/4 yards of gold. You first cut seven strips of 4 7/8 inches, cut eight squares from each, and cut each square on one diagonal to make the points. A row with no "Strips to cut" shares the strip above it.

## Describing a design
- Sizes are finished ones, in inches and whole eighths, such as `2.5` or `"2 1/2"`. The seam allowance is 1/4 unless you give one.
- A piece's `width` runs across the fabric, and its `height` runs along the bolt. `is_directional` marks a one-way print.
- A shape is a `square`, a `rectangle` (the only one with a `height`), a `half_square_triangle` (whose width is a short side) or a `quarter_square_triangle` (whose width is the long side).
- The shop's `increment` is in yards, and is 1/8 unless you give one.

In a plain fabric with up to eight of the block's pieces, the way round that you enter a rectangle never changes how much you buy. With nine or more the quote is still enough, but entering one the other way round can make it shorter or longer. Each entry in `pieces` is one piece, whatever its shape or count. Borders, binding and backing aren't counted.

### Borders, binding and backing
To have these quoted too, give the design a `quilt`. Each fabric that it names has to be in `fabrics`.

    "quilt": {"width": 60, "height": 72,
      "borders": [{"fabric": "gold", "width": 2, "is_seamless": true}, {"fabric": "stripe", "width": 5}],
      "binding": {"fabric": "gold", "strip_width": "2 1/2"},
      "backing": {"fabric": "gold", "overhang": 4}}

- `width` and `height` are the finished size of the blocks sewn together. The other three are optional, and the innermost border is first.
- `strip_width` is what's cut, and is 2 1/2 unless you give one. `overhang` is 4 unless you give one, and `is_seamless` is false.
- The quote and the chart then have `border 1`, `border 2` and so on, `binding` and `backing`. The chart's "Then" says how to join their strips, and which lengths to cut from a border.
- In a one-way print, each of a border's sides is cut in one piece along the bolt, as `border 1 sides`.
- A seamless border has no joins. Each of its four lengths is cut in one piece along the bolt, as `border 1 sides` and `border 1 top and bottom`. A one-way print is never rotated, so there the top and bottom are cut across the fabric, and the design gets 400 if they don't fit.

NOTES.md has the limits on a design, and the finer rules.

## Routes
| Route | What it does |
|-|-|
| `POST /join`, `POST /login` | Takes a `name` and a `password`, and returns a `token` |
| `POST /logout` | Signs this device out |
| `GET /sessions` | Lists your signed-in devices. A session's `device` is empty if it isn't recognized, as with curl or a phone app |
| `DELETE /sessions/:id` | Signs one out, such as a lost phone |
| `POST /logout-everywhere` | Takes a `name` and a `password`, and signs every device out. It needs no token, so it works even if whoever has the lost phone keeps signing you out. It can get 429 while someone is guessing your password |
| `POST /password` | Takes `old_password` and `new_password`, signs every device out, and returns a new `token` |
| `POST /designs` | Saves a design, and returns its `id` and `version` |
| `GET /designs` | Lists yours, 100 at a time. Pass a page's `next` as `after` |
| `GET /designs/:id` | Returns `version` and `design` |
| `PUT /designs/:id` | Takes the same two back, and saves them. It gets 409 if another device has saved since that version |
| `DELETE /designs/:id` | Deletes it for good, and needs no version |
| `GET /designs/:id/yardage` | Gives each fabric's `yards`, `cuts` and `strips`, and any `quilt`'s finished size. Takes `increment` |
| `GET /designs/:id/chart.csv` | Downloads the cutting chart. Takes `increment`, and `fabric` for just one |
| `GET /healthz` | Needs no sign-in. Gets 200 if this copy can reach the database, and otherwise 503, within five seconds |

However many people are guessing your password, a device that's still signed in can sign a lost phone out, with `GET /sessions` and `DELETE /sessions/:id`. Your password alone can once the guessing has stopped, so try again a minute later. Until then a guesser can't be told from you, and `POST /logout-everywhere` and `POST /login` can refuse the right password, from any address.

## Running it for others
To use your own database, set `DATABASE_URL` and run the program directly. `HOST` and `PORT` say where it listens, and `HOSTS` lists the names that it answers to.

Behind a proxy, set `STET_BEHIND_PROXY=https` (or `http`, if that's how callers reach the proxy) along with `HOSTS`, and have the proxy add each caller's address to `X-Forwarded-For`. Otherwise all callers count as one address, and share its limits on wrong passwords and on joining. For two proxies in a row, it's `https,2`. If the nearest one is at a public address, it's `https,1,public`, and nothing else may be able to reach the port. Let the proxy wait a minute for a reply, since a login can wait that long for its turn.

Stop any copies from before there were seamless borders before you start this one. They could say to buy too little for a quilt, and won't start again once the database has been migrated.

### Backing up
Everything is in the database, and the service can keep running while you back it up. Keep the file private, since it has everyone's designs and password hashes.

    pg_dump --format=custom --file=quilts.dump "$DATABASE_URL"

### Restoring
1. Stop every copy of the service, and don't let any start until step 4.
2. Create an empty UTF8 database that the service's role owns, and set `DATABASE_URL` to it.
3. Load the backup and mark it as restored, with the commands below. The last should print `UPDATE 1`. If either fails, go back to step 2.
4. Start the service with that `DATABASE_URL`. It sees the mark, and signs every device out before it serves anyone.

The commands for step 3 are:

    pg_restore --single-transaction --no-owner --no-privileges --dbname="$DATABASE_URL" quilts.dump &&
      psql --command='update st_origin set is_copy = true' "$DATABASE_URL"

A restore by these steps signs every device out. One made any other way, such as from a disk snapshot or without the mark, may not: a lost phone that was signed out since the backup can then get back in.

Passwords go back to what the backup had. So tell quilters who have changed theirs since to change it again at once, as a lost phone may remember the old one. Accounts and designs go back too.

## What's proved, and what's only tested
What's proved holds for every design or request, and `stet prove` checks it. What's tested has been tried on examples, generated inputs or simulated failures, by `stet test --scripts`. The numbers below are those of the rules that must always hold, in NOTES.md.

The proofs trust Stet's libraries to tell who is signed in, to pick out that quilter's rows, to lock and store them, and to read and write JSON and CSV. The proofs about cutting stop at the quote and the chart's rows. It's only tested that a route quotes the design, the increment and the fabric that were asked for, and turns the quote into JSON or CSV.

### The rules that must always hold
1. **Pieces have their seam allowances.** It's proved that a square, a rectangle or a border's length is cut at its finished size plus the seam allowance on each side, and a binding at the width that's given. A triangle's square also has the allowance for its slanted seams, rounded up to an eighth. It's proved too that a length or a yardage is written exactly, and that one which is accepted is read with no rounding. It's only tested that every length is accepted as a decimal, a fraction or a mixed number.
2. **A one-way print is never rotated.** This is proved of the quote and of the chart, borders and backing included. A binding still turns with the quilt's edge once it's sewn on.
3. **No strip is too full.** It's proved that no strip holds pieces wider in total than the usable width, and that each is just as long as its longest piece.
4. **The strips hold every piece.** It's proved that they hold exactly as many cuts of each piece as all the blocks need, under its own label and shape, and every cut for the borders, binding and backing. A square yields two half-square triangles or four quarter-square ones, but only one of either in a one-way print.
5. **You buy enough.** It's proved that a fabric's yardage is the fewest whole increments that cover all of its strips, and that a chart never says to cut more than it says to buy.
6. **Your designs are private.** It's proved that a request reads and changes designs only as the quilter who is signed in. That doesn't cover migrations, or a route that keeps a quilter or a design for a later request, which none does. It's only tested that another quilter really can't see or change a design, and that no reply to them, not even an id or a refusal, shows that it exists. How long a reply takes isn't compared.
7. **You can sign a lost phone out.** This is only tested. The phone stays out on every copy of the server, and your password signs it out even while it keeps signing your other devices out. A signed-in device can sign it out while your password is being guessed from one address or from 25, and the password alone can a minute after the guessing stops.
8. **Joined strips are just enough.** It's proved that the strips for a joined border, a binding or a backing span their fabric's usable width, that once joined they're enough, and that one fewer wouldn't be.
9. **A seamless border has no seams.** It's proved that its fabric's strips hold its two sides, its top and its bottom, each in one piece and at its full size. All four lie along the bolt, except for the top and bottom in a one-way print.
10. **With up to eight pieces, the way round that you enter one doesn't matter.** This is only tested, by comparing the strips with those for the rectangles entered the other way round.
11. **A restore keeps a lost phone out.** This is only tested. The test runs this page's own commands, and checks that every device is signed out and that the backup's designs and passwords are back.

### Quotes and charts
It's proved that working out a quote always ends and never panics, for any design that's accepted. The quilt's finished size is that of its blocks with all of its borders. In a one-way print, each of a joined border's sides is cut in one piece. A backing is rotated just when its fabric is plain and that takes less, and no other joined strip is rotated. A chart lists each fabric and each of its strips once, as its quote has them, and "Then" gives the joins and the border lengths that the strips were counted for.

It's only tested that the largest designs' quotes and charts come within a request's time and memory, and that writing one out doesn't panic. The packing is tested against a plain first-fit model, and isn't always the shortest possible. A test also runs the first quote on this page, and compares the answers.

### Refusals
The ranges of sizes and counts are checked at run time, and so is that each piece fits its fabric. It's proved that a quilt whose sizes and counts are in range is refused for these reasons and no others: it finishes over 1,000 inches either way, or one of its fabrics isn't listed, is too narrow for the strips to be joined, or is too narrow for a length that's cut in one piece. It's only tested that the 400 names the right field, and which of several faults it names first.

### Saving
It's proved that the version check lets a save replace a design only if it gives the latest version, and doesn't let such a save bring back a deleted one. It's also proved that every route which changes designs shares one rate limit.

These are only tested:
- Every save goes through the version check, with the version that its device sent.
- A design is never half saved and reads back the same, through crashes, retries and two devices saving at once, and its id is never used again.
- A quilt is saved, revised and removed with its design, and gets the defaults above. A design from before there were quilts or seamless borders still opens.
- A quilter who makes changes without end is slowed down.

### Signing in, proxies and the health check
These are only tested:
- A sign-in ends after 30 days, and a 21st ends the least recently used.
- Callers behind a proxy are told apart, with the settings above for one proxy.
- The health check gets 503 within five seconds while the database refuses connections or is silent, and 200 once it's back.
