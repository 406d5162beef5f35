# Notes

## Open questions about the spec
- **Triangles.** The spec names no shapes, and says that a cut piece is its finished size plus the seam allowance on each side. A triangle's slanted side needs its allowance too, and that is never a whole number of eighths. So it's rounded up, which gives quilters' usual rule for a 1/4 inch seam: add 7/8 for a half-square triangle, and 1 1/4 for a quarter-square triangle. Are other shapes wanted, such as hexagons?
- **Triangles in a one-way print.** The triangles that come from one square point different ways, and a design doesn't say which way each should point. So that none has to be rotated, each gets a square of its own, which can buy more fabric than a careful cutter needs.
- **A piece that's wider than its fabric,** such as a long border in a one-way print, is refused when the design is saved. Should it be joined from shorter pieces instead?
- **No spare fabric is added** for shrinkage or for squaring up, since the spec gives none.
- **Room beside a long piece.** A strip holds one row of pieces, as the spec describes, so short pieces beside a long border leave most of that room unused. On a 40 inch fabric, four borders of 4 by 90 inches and 600 two-inch squares are quoted 5 1/8 yards, where stacking squares beside the borders would take 4. Should the chart stack them?
- **Deleting needs no version, and can't be undone.** So a phone can delete a design that the laptop has just revised, and whoever finds a lost phone can delete them all until it's signed out. Should a delete give a version, or be kept for a while?
- **Anyone may join,** 600 times an hour from one address, and each quilter can store about 400 MB. Guessing one quilter's password is slowed down, but an address can try about ten different names a second. Should joining need an invitation, or an address be shut out after many wrong passwords?

## Rules that must always hold
1. Every piece I cut is its finished size plus the seam allowance on each side, in exact eighths of an inch.
2. A piece from my one-way print is never rotated.
3. No strip holds pieces wider in total than my fabric's usable width.
4. The strips hold every piece that my quilt needs.
5. I'm never told to buy less than the total length of the strips.
6. Nobody but me can see or change my designs.
7. With my password I can always sign my lost phone out, and then it can't get back in without my password.

## Other rules
- A design is refused with 400 if two fabrics have exactly the same name, or a piece names a fabric that isn't listed.
- A length is written as `2`, `2.5`, `5/2` or `2 1/2`. Other forms, such as `.5`, `2-1/2` and `4E+1`, get 400.
- A fabric that no piece uses is quoted at 0 yards.
- Pieces lie as they're drawn, unless a layout that rotates some is shorter, or one only fits when it's rotated. So a long border in a plain fabric is cut along the bolt.
- Triangles share a square only with others of the same piece.
- A design has at most 100 fabrics and 500 pieces, 10,000 blocks, and 10,000 of a piece in a block. A size or a usable width is at most 1,000 inches, a seam allowance 12 inches, an increment 10 yards, and a name 100 characters.
- A quilter can keep 1,000 designs, and gets 409 for one more.
- A quilter can add, revise or delete designs 5,000 times in a rush, and then once a second, and gets 429 for more. Each copy of the server counts for itself. Reading and signing out aren't limited.
- Each quilter's designs are numbered from 1, and a deleted design's id is never used again. A quilter who joined while all ids came from one sequence keeps theirs, and goes on from the next million.
- Another quilter's design or session gets 404, as one that doesn't exist does.
- A password has at least 8 characters, and can't be a well-known one. There's no way to reset a forgotten one, since the service sends no mail.
- A sign-in lasts 30 days, however much it's used. A quilter can have 20, and one more ends the least recently used, to within a minute.
- A save that's repeated with the same `idempotency-key` header within a day gets the first reply, and isn't made twice. After that it's a new save.
