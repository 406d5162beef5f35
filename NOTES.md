# Notes

## Rules that must always hold
1. Every piece I cut is its finished size plus the seam allowance on each side, in exact eighths of an inch. A binding has no finished size, and is cut at the width that I give.
2. Nothing from my one-way print is rotated, borders and backing included.
3. No strip holds pieces wider in total than my fabric's usable width.
4. The strips hold every piece that my quilt needs.
5. I'm never told to buy less than all of a fabric's strips.
6. Nobody but me can see or change my designs.
7. However many people are guessing my password, a device that's still signed in can sign my lost phone out. My password alone can once the guessing has stopped. The phone then can't get back in without my password.
8. Once joined, my strips are never too small for the border, binding or backing that they're for, and one fewer would be.
9. Each of my seamless border's four lengths is cut in one piece, at its full size.
10. In a plain fabric with up to eight pieces, the way round that I enter a rectangle never changes how much I buy.
11. After a restore by README.md's steps, my lost phone can't get in without my password.

## Other rules
- A design is refused with 400 if two fabrics have exactly the same name, or a piece names a fabric that isn't listed.
- A length is written as `2`, `2.5`, `5/2` or `2 1/2`. Other forms, such as `.5`, `2-1/2` and `4E+1`, get 400.
- There are no shapes but the four in README.md. A triangle's slanted side gets its seam allowance too, rounded up to an eighth. With a 1/4 inch seam, that adds 7/8 for a half-square triangle, and 1 1/4 for a quarter-square one.
- In a one-way print each triangle gets a square of its own, so that none has to be rotated.
- A block's piece that's too wide for its fabric is refused when the design is saved, and is never joined from shorter ones.
- No spare fabric is added for shrinkage or for squaring up.
- A strip holds one row of pieces, so nothing is stacked beside a long one.
- A fabric that nothing is cut from is quoted at 0 yards.
- In a plain fabric, a piece that only fits one way lies that way, so a long one is cut along the bolt. The others lie as they're drawn, unless one of the layouts that are tried is shorter.
- Four layouts are always tried for a plain fabric: as drawn, every long side across, every short side across, and each piece the way that would be shorter if it had strips to itself. With up to eight of the block's pieces, squares and triangles included, every other choice of rotations is tried next. A tie goes to the earlier layout.
- With nine or more pieces, only those four are tried. The quote is still enough, but entering a rectangle the other way round can make it shorter or longer.
- Triangles share a square only with others of the same piece.
- A design has at most 100 fabrics and 500 pieces, 10,000 blocks, and 10,000 of a piece in a block. A size or a usable width is at most 1,000 inches, a seam allowance 12 inches, an increment 10 yards, and a name 100 characters.
- Deleting a design is final, and needs no version.
- Anyone may join, 600 times an hour from one address. Guessing one quilter's password is slowed down, but an address isn't shut out for trying many names.
- A quilter can keep 1,000 designs, and gets 409 for one more.
- A quilter can add, revise or delete designs 5,000 times in a rush, and then once a second, and gets 429 for more. Each copy of the server counts for itself. Reading and signing out aren't limited.
- Each quilter's designs are numbered from 1, and a deleted design's id is never used again. A quilter who joined while all ids came from one sequence keeps theirs, and goes on from the next million.
- A restore takes ids and versions back to what the backup had, so those given out since can be given out again.
- Another quilter's design or session gets 404, as one that doesn't exist does.
- A password has at least 8 characters, and can't be a well-known one. There's no way to reset a forgotten one, since the service sends no mail.
- A sign-in lasts 30 days, however much it's used. A quilter can have 20, and one more ends the least recently used, to within a minute.
- The health check counts a database that takes over two seconds to answer as unreachable, and reuses an answer for a quarter of a second. After a failover it can get 503 for a few seconds more, until the dead connections have been dropped.
- A save that's repeated with the same `idempotency-key` header within a day gets the first reply, and isn't made twice. After that it's a new save.

### The whole quilt
- Each border that isn't seamless, the binding and the backing get their own strips, cut across the whole usable width. A straight join uses up two seam allowances.
- A border's sides go on first, as long as the quilt is high so far, and its top and bottom then span the new width. Unless it's seamless, all four are cut from one length, joined straight. In a one-way print only the top and bottom are, and each side is cut whole along the bolt and packed with the block's pieces.
- A seamless border's four lengths are packed with the block's pieces, each along the bolt even if it would fit across. So its top and bottom are marked rotated. In a one-way print those two lie across the fabric instead, and aren't rotated.
- The binding goes round the finished quilt, plus 10 inches. Its joins are diagonal, and each uses up one strip width, in a one-way print too.
- The backing covers the finished quilt, plus the overhang and the seam allowance on each side. Its panels are as long as it's high, joined straight, side by side. In a plain fabric they're as long as it's wide, and marked rotated, if that takes less before any rounding. No other joined strip is marked rotated.
- Each fabric is rounded up once, over everything that's cut from it.
- A fabric's `cuts` has the block's pieces, then the borders from the innermost, the binding and the backing. These are rectangles, and a joined one's `count` is its number of strips. Like any rotated cut's, a rotated backing's `height` is what lies across the fabric.
- A seamless border's cuts are `border 1 sides` and then `border 1 top and bottom`. Each has a `count` of 2, the size that it has as it lies in the quilt, with its seam allowances, and an empty "Then".
- The chart doesn't say to join a single strip.
- A quilt has at most ten borders, an overhang of 0 to 12 inches, and a finished size of at most 1,000 inches either way. If it's larger, the 400 names `quilt.width` or `quilt.height`.
- A border, a binding or a backing gets 400, naming its `fabric`, if that isn't listed or is no wider than one join would use up, even if no join is needed. A seamless border has no joins, so only the first applies to it.
- A border that's seamless or in a one-way print gets 400, naming its `width`, if its fabric is too narrow for a side. If the sides fit, but a seamless top and bottom are too long to lie across their one-way print, the 400 names `is_seamless`.
- A quilt reads back with its defaults filled in, even one that was saved before `is_seamless` existed. A revision with no `quilt` removes it.
