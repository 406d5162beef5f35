# Quilt Yardage Calculator
An HTTP service, on Postgres, that tells quilters how much of each fabric to buy. A quilter saves a block design, and may add the quilt's borders, binding and backing. The service adds seam allowances, packs the cut pieces into strips across each fabric's width, and gives the yardage and a cutting chart.

## Running it
Postgres 14 or later has to be installed. This serves http://127.0.0.1:8080, on a development database in data/:

    stet build
    kit/bin/with-database tmp/main

To use your own database, set `DATABASE_URL` and run the program directly. `HOST` and `PORT` say where it listens, and `HOSTS` lists the names that it answers to.

Behind a proxy, set `STET_BEHIND_PROXY=https` (or `http`, if that's how callers reach the proxy) along with `HOSTS`, and have the proxy add each caller's address to `X-Forwarded-For`. Otherwise all callers count as one address, and share its limits on wrong passwords and on joining. For two proxies in a row, it's `https,2`. If the nearest one is at a public address, it's `https,1,public`, and nothing else may be able to reach the port. Let the proxy wait a minute for a reply, since a login can wait that long for its turn.

Stop any copies from before there were seamless borders before you start this one. They could say to buy too little for a quilt, and won't start again once the database has been migrated.

### Backing up
Everything is in the database, and the service can keep running while you back it up. Keep the file private, since it has everyone's designs and password hashes.

    pg_dump --format=custom --file=quilts.dump "$DATABASE_URL"

### Restoring
1. Stop every copy of the service, and don't let any start until step 4.
2. Create an empty UTF8 database that the service's role owns, and set `DATABASE_URL` to it.
3. Load the backup and mark it as restored, with the commands below. The last should print `UPDATE 1`. If either fails, go back to step 2.
4. Start the service with that `DATABASE_URL`. It sees the mark, and signs every device out before it serves anyone.

The commands for step 3 are:

    pg_restore --single-transaction --no-owner --no-privileges --dbname="$DATABASE_URL" quilts.dump &&
      psql --command='update st_origin set is_copy = true' "$DATABASE_URL"

A restore by these steps signs every device out. One made any other way, such as from a disk snapshot or without the mark, may not: a lost phone that was signed out since the backup can then get back in.

Passwords go back to what the backup had. So tell quilters who have changed theirs since to change it again at once, as a lost phone may remember the old one. Accounts and designs go back too.

## Using it
Join, and keep the token:

    TOKEN=$(curl -s 127.0.0.1:8080/join --json '{"name": "ann", "password": "ann sews at night"}' | cut -d'"' -f8)

Save a design, ask for its yardage at a shop that cuts quarter yards, and download a chart:

    curl 127.0.0.1:8080/designs -H "Authorization: Bearer $TOKEN" --json '{
      "name": "Friendship Star", "blocks": 30, "seam_allowance": "1/4",
      "fabrics": [
        {"name": "gold", "usable_width": 40, "is_directional": false},
        {"name": "stripe", "usable_width": "42 1/2", "is_directional": true}],
      "pieces": [
        {"label": "center", "fabric": "gold", "shape": "square", "width": 4, "per_block": 1},
        {"label": "point", "fabric": "gold", "shape": "half_square_triangle", "width": 4, "per_block": 4},
        {"label": "sashing", "fabric": "stripe", "shape": "rectangle", "width": 2.5, "height": 12, "per_block": 2}]}'
    curl '127.0.0.1:8080/designs/1/yardage?increment=1/4' -H "Authorization: Bearer $TOKEN"
    curl -OJ '127.0.0.1:8080/designs/1/chart.csv?fabric=gold' -H "Authorization: Bearer $TOKEN"

- Sizes are finished ones, in inches and whole eighths: `2.5` or `"2 1/2"`. The seam allowance is 1/4 unless you give one.
- `width` runs across the fabric, and `height` along the bolt. `is_directional` marks a one-way print.
- In a plain fabric with up to eight of the block's pieces, the way round that you enter a rectangle never changes how much you buy. With nine or more the quote is still enough, but entering one the other way round can make it shorter or longer. Each entry in `pieces` is one piece, whatever its shape or count, and borders, binding and backing aren't counted.
- A shape is a `square`, a `rectangle` (the only one with a `height`), a `half_square_triangle` (whose width is a short side) or a `quarter_square_triangle` (whose width is the long side).
- `increment` is in yards, and is 1/8 unless you give one.

To quote the whole quilt, give the design a `quilt`. Each fabric that it names has to be in `fabrics`:

    "quilt": {"width": 60, "height": 72,
      "borders": [{"fabric": "gold", "width": 2, "is_seamless": true}, {"fabric": "stripe", "width": 5}],
      "binding": {"fabric": "gold", "strip_width": "2 1/2"},
      "backing": {"fabric": "gold", "overhang": 4}}

- `width` and `height` are the finished size of the blocks sewn together. The other three are optional, and the innermost border is first.
- `strip_width` is what's cut, and is 2 1/2 unless you give one. `overhang` is 4 unless you give one.
- The quote and the chart then have `border 1`, `border 2` and so on, `binding` and `backing`. A one-way print's side borders are cut whole, as `border 1 sides`. The chart's "Then" says how to join the strips, and which lengths to cut from a border. NOTES.md has the rules.
- A border with `is_seamless` has no joins. Its four lengths are cut whole along the bolt, as `border 1 sides` and `border 1 top and bottom`. A one-way print is never rotated, so there the top and bottom are cut across the fabric, and the design gets 400 if they don't fit. `is_seamless` is false unless you give it.

| Route | What it does |
|-|-|
| `POST /join`, `POST /login` | Takes a `name` and a `password`, and returns a `token` |
| `POST /logout` | Signs this device out |
| `GET /sessions` | Lists your signed-in devices. A session's `device` is empty if it isn't recognized, as with curl or a phone app |
| `DELETE /sessions/:id` | Signs one out, such as a lost phone |
| `POST /logout-everywhere` | Takes a `name` and a `password`, and signs every device out. It needs no token, so it works even if whoever has the lost phone keeps signing you out. It can get 429 while someone is guessing your password |
| `POST /password` | Takes `old_password` and `new_password`, signs every device out, and returns a new `token` |
| `POST /designs` | Saves a design, and returns its `id` and `version` |
| `GET /designs` | Lists yours, 100 at a time. Pass a page's `next` as `after` |
| `GET /designs/:id` | Returns `version` and `design` |
| `PUT /designs/:id` | Takes the same two back. It gets 409 if another device has saved since that version |
| `DELETE /designs/:id` | Deletes it for good, and needs no version |
| `GET /designs/:id/yardage` | Gives each fabric's `yards`, `cuts` and `strips`, and any `quilt`'s finished size. Takes `increment` |
| `GET /designs/:id/chart.csv` | Downloads the cutting chart. Takes `increment`, and `fabric` for just one |
| `GET /healthz` | Needs no sign-in. Gets 200 if this copy can reach the database, and otherwise 503, within five seconds |

However many people are guessing your password, a device that's still signed in can sign a lost phone out, with `GET /sessions` and `DELETE /sessions/:id`. Your password alone can once the guessing has stopped, so try again a minute later. Until then a guesser can't be told from you, and `POST /logout-everywhere` and `POST /login` can refuse the right password, from any address.

## What's proved, and what's tested
It's proved, of every quote that's worked out from a design, that:
- A square or a rectangle is cut at its finished size plus the seam allowance on each side. A triangle's square also has the allowance for its slanted seams, rounded up to an eighth.
- Nothing from a one-way print is rotated when it's cut, borders and backing included. A binding still turns with the quilt's edge once it's sewn on.
- No strip holds pieces wider in total than the usable width, and each is just as long as its longest piece.
- The strips hold exactly as many of each piece as all the blocks need, under its own label and shape. A square yields two half-square triangles or four quarter-square ones, but only one of either in a one-way print.
- The strips for a joined border, a binding or a backing span their fabric's usable width. Once joined they're enough, and one fewer wouldn't be.
- In a one-way print, a joined border's two sides are cut whole, at their finished size plus the seam allowance on each side.
- A seamless border has no joined strips. Its fabric's strips hold its two sides, its top and its bottom, each in one piece, at its finished size plus the seam allowance on each side. All four lie along the bolt, except for the top and bottom in a one-way print.
- A backing is rotated if its fabric is plain and that takes less, and never otherwise. No other joined strip is rotated.
- The quilt's finished size is that of its blocks with all of its borders.
- A fabric's yardage is the fewest whole increments that cover the total length of all its strips.

It's also proved that:
- If a quilt's sizes and counts are in range, the check for saving refuses it for these reasons and no others: it finishes over 1,000 inches either way, or one of its fabrics isn't listed, is too narrow for the strips to be joined, or is too narrow for a length that's cut whole.
- Working out a quote always ends and never panics, for any design that's accepted, up to the largest.
- A chart says what its quote does. It lists each fabric and each of its strips once, and "Then" gives the joins and the border lengths that the strips were counted for. It never says to cut more than it says to buy, or to rotate a piece of a one-way print.
- A length or a yardage is written exactly, and one that's accepted is read exactly, with no rounding.
- A request reads and changes designs only as the quilter who is signed in. That doesn't cover migrations, or a route that keeps a quilter or a design for a later request, which none does.
- The version check lets a save replace a design only if it gives the latest version, and doesn't let such a save bring back a deleted one. Deleting needs no version.

The proofs trust Stet's libraries to tell who is signed in, to pick out that quilter's rows, to lock and store them, and to read and write JSON and CSV.

These are only tested:
- That in a plain fabric with up to eight pieces, the strips are as short as with any of the rectangles entered the other way round.
- That another quilter really can't see or change a design, and that no reply to them, not even an id or a refusal, shows that it exists. How long a reply takes isn't compared.
- That a phone which has been signed out stays out, on every copy of the server, and that your password signs it out even while the phone keeps signing your other devices out.
- That a signed-in device can sign a phone out while your password is being guessed from one address or from 25, and that the password alone can a minute after the guessing stops.
- That callers behind a proxy are told apart, with the settings above for one proxy.
- That a restore by the steps above signs every device out, and brings back the backup's designs and passwords. The test runs this page's own commands.
- That a sign-in ends after 30 days, and that a 21st ends the least recently used.
- That every save goes through the version check, with the version that its device sent.
- That a design is saved whole and reads back the same, through crashes, retries and two devices saving at once, and that its id is never used again.
- That a quilt is saved, revised and removed with its design, that one which can't be made gets 400 naming the right field, and that a design from before there were quilts or seamless borders still opens. The defaults for `is_seamless`, `strip_width` and `overhang` are tested too.
- That a design with no seamless border gets the same quote and chart as before there were any.
- That a quilter who makes changes without end is slowed down. It's proved that every route which changes designs shares this one limit.
- That the health check gets 503 within five seconds while the database refuses connections or is silent, and 200 once it's back.
- That every length is accepted as a decimal, a fraction or a mixed number.
- That a route quotes the design, the increment and the fabric that were asked for, and turns the quote into JSON or CSV.
- That the largest designs' quotes and charts come within a request's time and memory, and that writing one out doesn't panic.

The ranges of sizes and counts are checked at run time, and so is that each piece fits its fabric. The packing is tested against a plain first-fit model, and isn't always the shortest possible.
