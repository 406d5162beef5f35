# Notes

## Rules that must always hold
1. Every piece I cut is its finished size plus the seam allowance on each side, in exact eighths of an inch. A binding has no finished size, and is cut at the width that I give.
2. Nothing from my one-way print is rotated, borders and backing included.
3. No strip holds pieces wider in total than my fabric's usable width.
4. The strips hold every piece that my quilt needs.
5. I'm never told to buy less than all of a fabric's strips.
6. Nobody but me can see or change my designs.
7. However many people are guessing my password, a device that's still signed in can sign my lost phone out. My password alone can once the guessing has stopped. The phone then can't get back in without my password.
8. Once joined, my strips are never too small for the border, binding or backing that they're for, and one fewer would be.
9. Each of my seamless border's four lengths is cut in one piece, at its full size.
10. In a plain fabric with up to eight pieces, the way round that I enter a rectangle never changes how much I buy.
11. After a restore by README.md's steps, my lost phone can't get in without my password.

## Other rules

### Designs
- A length is written as `2`, `2.5`, `5/2` or `2 1/2`. Other forms, such as `.5`, `2-1/2` and `4E+1`, get 400.
- A design has at most 100 fabrics and 500 pieces, 10,000 blocks, and 10,000 of a piece in a block. A size or a usable width is at most 1,000 inches, a seam allowance 12 inches, an increment 10 yards, and a name 100 characters. A quilt has at most ten borders, and an overhang of 0 to 12 inches.
- A design gets 400 for one fault at a time. Once its sizes and counts are in range, that's the first of these:
  1. Two fabrics have exactly the same name.
  2. A piece names a fabric that isn't listed, or is too wide for it. A block's piece is never joined from shorter ones.
  3. The quilt finishes over 1,000 inches wide, or else high. The 400 names `quilt.width` or `quilt.height`.
  4. A border, from the innermost, can't be cut. The 400 names its `fabric` if that isn't listed, or if the border isn't seamless and the fabric is no wider than one join would use up, even if no join is needed. Otherwise it names its `width` if a side that's cut in one piece doesn't fit across the fabric, or else `is_seamless` if a seamless top and bottom don't fit across a one-way print.
  5. The binding's fabric, and then the backing's, isn't listed or is no wider than one join would use up. The 400 names its `fabric`.
- A quilt reads back with its defaults filled in. A revision with no `quilt` removes it.

### Cutting the block's pieces
- With a 1/4 inch seam, a half-square triangle's square is 7/8 larger than its finished size, and a quarter-square one's is 1 1/4 larger.
- Triangles share a square only with others of the same piece.
- A strip holds one row of pieces, so nothing is stacked beside a long one.
- In a plain fabric, a piece that only fits one way lies that way, so a long one is cut along the bolt. For the rest, the shortest of these layouts is used, and a tie goes to the earlier: as drawn, every long side across, every short side across, each piece the way that would be shorter if it had strips to itself, and then, with up to eight pieces, every other choice of rotations.
- Each fabric is rounded up once, over everything that's cut from it, with nothing spare for shrinkage or for squaring up. One that nothing is cut from is quoted at 0 yards.

### Borders, binding and backing
- A border's sides go on first, as long as the quilt is high so far, and its top and bottom then span the new width. Its lengths that are cut in one piece are packed with the block's pieces, and the rest are cut from one joined length.
- Whatever is joined gets strips of its own. A straight join, as in a border or a backing, uses up two seam allowances. The chart doesn't say to join a single strip.
- In a plain fabric, a seamless border's lengths lie along the bolt even if they would fit across, so its top and bottom are marked rotated.
- The binding goes round the finished quilt, plus 10 inches. Its joins are diagonal, and each uses up one strip width, in a one-way print too.
- The backing covers the finished quilt, plus the overhang and the seam allowance on each side. Its panels are as long as it's high, and are joined side by side. In a plain fabric they're as long as it's wide, and marked rotated, if that takes less before any rounding.
- A fabric's `cuts` has the block's pieces, then the borders from the innermost, the binding and the backing. A border's are in the order `border 1`, `border 1 sides`, `border 1 top and bottom`, of those that it has.
- A quilt's cuts are rectangles. A joined one's `count` is its number of strips. Any other has a `count` of 2, an empty "Then", and the size that it has as it lies in the quilt, with its seam allowances. Any rotated cut's `height` is what lies across the fabric.

### Saving
- A quilter can keep 1,000 designs, and gets 409 for one more.
- A quilter can add, revise or delete designs 5,000 times in a rush, and then once a second, and gets 429 for more. Each copy of the server counts for itself. Reading and signing out aren't limited.
- Each quilter's designs are numbered from 1, and a deleted design's id is never used again. A quilter who joined while all ids came from one sequence goes on from the next million. A restore takes ids and versions back to what the backup had, so those given out since can be given out again.
- A save that's repeated with the same `idempotency-key` header within a day gets the first reply, and isn't made twice. After that it's a new save.

### Accounts
- Anyone may join, 600 times an hour from one address. Guessing one quilter's password is slowed down, but an address isn't shut out for trying many names.
- A password has at least 8 characters, and can't be a well-known one. There's no way to reset a forgotten one, since the service sends no mail.
- A sign-in lasts 30 days, however much it's used. A quilter can have 20, and one more ends the least recently used, to within a minute.
- Another quilter's design or session gets 404, as one that doesn't exist does.

### The health check
- It counts a database that takes over two seconds to answer as unreachable, and reuses an answer for a quarter of a second. After a failover it can get 503 for a few seconds more, until the dead connections have been dropped.
