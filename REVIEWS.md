# Reviews

## 2027-01-07, of e601cc4
No bug was found.

### What was tried
All of it went through the built program, on Postgres.
- 3,000 random designs, with every shape, one-way prints, narrow fabrics, joined and seamless borders, bindings and backings. A separate model agreed on the 884 that were refused, and on the cuts, strip widths and yardage of the rest.
- 60 designs of 500 pieces and ten seamless borders. No request took over 0.1 s, and the largest chart was 3 MB.
- Odd lengths, ids, versions and query strings, misspelt and repeated fields, and fabric names with quotes, line breaks, formulas and emoji, through to the chart and its file name.
- A stranger on each design route, and repeats with the same `idempotency-key`, also eight at once.
- Three devices revising one design while three read it, 16 quilters saving at once, and a race past the limit of 1,000 designs. No read was torn, and no save was lost.
- Killing the server eight times during 600 saves that were retried. Each was saved once and whole.
- A phone that starts a revision or a delete, is signed out in each of the three ways, and then finishes sending it. Nothing changed.

### For the owner to decide
1. **A guesser at the quilter's own address can stop them signing a lost phone out.** From one address, keep two wrong `POST /login` requests for their name going for a minute. `POST /logout-everywhere` with the right password from that address then got 429 in all 35 tries over four minutes, and `POST /login` did in 34 of 35. The phone, which had signed the laptop out, stayed in. Signing out worked at once from another address, and from that one after the guessing stopped. This is the server library's way of holding off guessers, so it isn't counted as a bug, but rule 7 in NOTES.md says "always". Behind a proxy, all callers count as one address until `STET_BEHIND_PROXY` is set (`stet doc server/account`), and "Running it" in README.md doesn't say so.
2. **A bed quilt can't have a seamless border in a one-way print.** A quilt of 84 by 84 with a border of 4, on a 40 inch fabric, gets 400. The ticket lists no such refusal. This is the open question in NOTES.md.
3. **Seamless borders make "nothing is stacked" cost more often.** That rule was settled before there were any. The same quilt in a plain fabric, with 600 squares of 2, is quoted 5 1/4 yards. Stacking squares beside the border would take 4.
4. **The packing can waste a strip in a small design.** Two rectangles of 15 1/2 by 11 1/2 and four squares of 11 1/2, in a 40 inch one-way print, are quoted three strips and 1 yard. Two strips would hold them, in 3/4 yard. README.md says that it isn't always the shortest.
5. **A forgotten password can't be reset,** so those designs are out of reach within 30 days, when the last sign-in ends.

Two more gaps are as the owner has already settled them: a phone can delete a design that the laptop has just revised, for good, and a cut of 36 inches is quoted 1 yard with nothing spare.

### What's called proved
The claims bear README.md out, except that none says that every save goes through the version check. In a scratch copy, a change to `saved.update` that let a stale save past `keep_rules` left all 106 claims proved. The program as committed does refuse stale saves.

## 2027-01-07, of a8af5aa
No bug was found. The code is the same as in the review above, so this one looked elsewhere.

### What was tried
All of it went through the running program, on Postgres.
- Upgrading databases that the builds of dc43b70, b626e47 and f401122 had filled, in turn and skipping some. Over 1,000 designs read back the same, with the same quotes and charts. Sign-ins and idempotency keys carried over, and no id came back.
- Cutting every database connection about three times a second for a minute, during 8,000 retried saves and deletes. Each was made once and whole, and no sign-out that got 204 left the phone in. With the database away, requests got 503, and worked again once it was back.
- 2,000 revisions of one design, reordering and dropping pieces, changing shapes, and using names such as `NULL`, `\N` and `{a,b}`. Each read back as it was sent.
- Logins racing a password change, two password changes at once, and four joins for one name, the last two across two copies. No sign-in outlived its password, and each of the other races had one winner.
- Names and passwords that differ in case or accents, idempotency keys on the account routes, a key used for another request or by another quilter, and paging through designs while deleting them.
- 1,000 designs of 500 pieces for one quilter, after which a list, chart, save or delete took under 0.1 s. Also 64 quilters saving at once, uploads that took 26 s, and bodies that were cut short, doubled, deeply nested or held a number of 1.9 million digits.
- 700 designs quoted again with one thing changed. Reordering the pieces changed no length, and adding a piece, a block or a one-way print never made one shorter. A wider fabric took up to an inch more in three.

### For the owner to decide
1. **Restoring a backup lets a lost phone back in.** Take a `pg_dump`, call `POST /logout-everywhere`, restore the dump and start the server. The phone's token, which had got 401, reads designs again, against rule 7 in NOTES.md. The server logs a warning with the cure, `update st_origin set is_copy = true` and a restart, and the phone got 401 after a restore that had it. README.md says nothing of backups (`stet doc SQL-OPERATIONS.backups`).
2. **The way round that a plain rectangle is entered can change the quote by most of a yard.** Take 9 blocks in a plain 40 inch fabric, each with one rectangle of 24 by 20 and two of 16 by 3. That's quoted 6 yards, with nothing rotated. Entered as 3 by 16, the same pieces are quoted 5 1/8. In 124 of 3,000 random designs of two rectangles, another choice of rotations was shorter, by up to 48 inches. README.md says that the packing isn't always the shortest, but NOTES.md ("unless a layout that rotates some is shorter") reads as if that layout would be found.
3. **An old copy that's left running says to buy too little, with no warning.** README.md says to stop it first, and nothing enforces that. After the new build had migrated the database, f401122 quoted the ticket's first case at 1 1/8 yards, where 2 5/8 are needed, and dc43b70 quoted 0. Neither would start again once it was stopped.
4. **Guessers at many addresses can stop a sign-out from a fresh address too.** This widens the first item of the review above, and README.md's advice to use another address doesn't cover it. Behind a proxy, 25 addresses guessed at one name for 80 s and kept on. `POST /logout-everywhere` with the right password then got 429 from each of 20 new addresses, and from the one that the quilter had joined at. In a second run it got through on the third try. It's the server library's way of holding off guessers.
5. **A lost phone that remembers the password can take the account for good.** Whichever device changes the password first wins, and there's no reset. Twenty logins, which took a quarter of a second, also end the laptop's sign-in, so that its `POST /password` gets 401.
6. **`GET /sessions` names only browsers.** A sign-in from curl, or with the user agent of an Android or iPhone app (`okhttp/4.12`, `Quilt/1 CFNetwork/1474 Darwin/23.0.0`), has an empty `device`. The quilter then has only the times to pick the lost phone by.
7. **`GET /healthz` answers 200 while the database is unreachable,** so a load balancer would keep sending quilters to a copy that gives them 503.
