# Reviews

## 2027-01-07, of e601cc4
No bug was found.

### What was tried
All of it went through the built program, on Postgres.
- 3,000 random designs, with every shape, one-way prints, narrow fabrics, joined and seamless borders, bindings and backings. A separate model agreed on the 884 that were refused, and on the cuts, strip widths and yardage of the rest.
- 60 designs of 500 pieces and ten seamless borders. No request took over 0.1 s, and the largest chart was 3 MB.
- Odd lengths, ids, versions and query strings, misspelt and repeated fields, and fabric names with quotes, line breaks, formulas and emoji, through to the chart and its file name.
- A stranger on each design route, and repeats with the same `idempotency-key`, also eight at once.
- Three devices revising one design while three read it, 16 quilters saving at once, and a race past the limit of 1,000 designs. No read was torn, and no save was lost.
- Killing the server eight times during 600 saves that were retried. Each was saved once and whole.
- A phone that starts a revision or a delete, is signed out in each of the three ways, and then finishes sending it. Nothing changed.

### For the owner to decide
1. **A guesser at the quilter's own address can stop them signing a lost phone out.** From one address, keep two wrong `POST /login` requests for their name going for a minute. `POST /logout-everywhere` with the right password from that address then got 429 in all 35 tries over four minutes, and `POST /login` did in 34 of 35. The phone, which had signed the laptop out, stayed in. Signing out worked at once from another address, and from that one after the guessing stopped. This is the server library's way of holding off guessers, so it isn't counted as a bug, but rule 7 in NOTES.md says "always". Behind a proxy, all callers count as one address until `STET_BEHIND_PROXY` is set (`stet doc server/account`), and "Running it" in README.md doesn't say so.
2. **A bed quilt can't have a seamless border in a one-way print.** A quilt of 84 by 84 with a border of 4, on a 40 inch fabric, gets 400. The ticket lists no such refusal. This is the open question in NOTES.md.
3. **Seamless borders make "nothing is stacked" cost more often.** That rule was settled before there were any. The same quilt in a plain fabric, with 600 squares of 2, is quoted 5 1/4 yards. Stacking squares beside the border would take 4.
4. **The packing can waste a strip in a small design.** Two rectangles of 15 1/2 by 11 1/2 and four squares of 11 1/2, in a 40 inch one-way print, are quoted three strips and 1 yard. Two strips would hold them, in 3/4 yard. README.md says that it isn't always the shortest.
5. **A forgotten password can't be reset,** so those designs are out of reach within 30 days, when the last sign-in ends.

Two more gaps are as the owner has already settled them: a phone can delete a design that the laptop has just revised, for good, and a cut of 36 inches is quoted 1 yard with nothing spare.

### What's called proved
The claims bear README.md out, except that none says that every save goes through the version check. In a scratch copy, a change to `saved.update` that let a stale save past `keep_rules` left all 106 claims proved. The program as committed does refuse stale saves.
