# Reviews
These have since been fixed: the first review's two bugs and its points 1, 3 and 4, and the second's
points 1 and 2. The owner has chosen to leave the rest as built.

## 2027-01-07, at c11b3e1
Two bugs were found, by talking to the built server. Below, a story is a clip with no script, and is
given with its seconds. It's required unless it's marked.

### Bugs
**1. Advice parts an introduction from its report when a join lies between them.**

- *Input.* A national segment `top` of 20 seconds has only `intro` 20, which introduces `report`. The
  next segment is a split of 60, in which nsw has `filler` 20 (standby) and then `report` 40. So in
  nsw the report follows its introduction directly.
- *Right answer.* No advice, and `ERR unsafe` for an `ACCEPT` that adds `filler`. Rule 11 in NOTES.md
  says that advice never puts an unrelated story between an introduction and the report that was to
  follow it directly, and README.md called that proved. The detailed rule in NOTES.md speaks only of
  one block, but the harm is the same: the presenter leads into one story and viewers get another.
- *What it did.* It advised `{"drop":[],"add":["filler"],"leaves":0}`, and `ACCEPT` got `OK`. After
  the two `BEGIN`s, nsw had aired `intro` and had `filler` on air, with `report` still waiting.
- It happens at the rejoin too. An nsw block of 30 has `intro` 10 and then `koala` 20 (standby), and
  the report opens the next national segment. The advice is to add `koala`.

**2. Monitors that stop reading get the national director cut off.**

- *Input.* Start the server with `STET_MEMORY=256M`, as in README.md. Write 500 stories, each with 40
  lines of 52 bytes, which is just within the limit on scripts. The national director sends `WATCH`
  for `national`, and reads all that comes. Then 256 monitors, which is their share, sign in, send the
  same `WATCH` and read nothing. Meanwhile a producer sends a `CORRECT` that changes every story.
- *Right answer.* The director stays connected, and is sent the change. NOTES.md says that a crowd of
  monitors slows only the monitors, and README.md that nobody who has signed in is put off.
- *What it did.* In both runs the director's connection was reset, with no `BYE`. For about two
  seconds, a new one was also reset once it had sent `WATCH` (22 tries in each run). The log had
  `task stopped: Memory`. The server then recovered. A prompter with a small version wasn't cut off,
  and nobody was when the monitors kept reading, or with no `STET_MEMORY` on a 24 GiB machine.

### For the owner to decide
Each of these was seen. They follow NOTES.md or README.md, or fall where those are silent, but could
hurt a user.

1. **`CORRECT` leaves a misspelling that's still to be read, and doesn't say so.** `storm` is on air in
   nsw and waiting in vic. Its first line keeps `Smyth` for vic too, though the reply lists `storm` as
   changed. Once it has ended in nsw, none of it can be corrected. This is NOTES.md's open question.
2. **`CORRECT` misses a name that only looks the same.** `Zoë` doesn't match when the script has `e`
   and a combining accent, and `Smyth Jr` doesn't match across a no-break space. Pasted text can have
   either. It also turns a `Wagga Wagga` that was already right into four, the first time that `Wagga`
   is corrected to `Wagga Wagga`. README.md only warns of repeating it.
3. **Advice can leave an introduction leading into the wrong story.** A block of 60 has `intro` 10, its
   `report` 45 (standby) and `filler` 50 (standby). The advice adds `filler` and not `report`, for the
   closer fit, and nothing warns that the report won't air.
4. **An introduction stops protecting its report once it has ended.** A block of 60 has `intro` 5 on
   air, `filler` 20 (standby) and `report` 30 (standby), and the advice adds `report`. If the director
   advances first, so that nothing is on air, it adds both, and `filler` airs next.
5. **An optional tease for a required report can't be dropped.** A block of 60 has `tease` 10
   (optional) and `report` 55. It's 5 over with no advice, and an `ACCEPT` that drops the tease gets
   `ERR unsafe`. So the join cuts off the report, unless a producer uses `SET`.
6. **Stored bulletins can stop the one that's on air.** With `STET_MEMORY=256M`, memory ran short at
   the 100th bulletin with 1 MiB of scripts. A director's `ADVANCE` in another bulletin then got
   `ERR not_saved`. README.md says that the server holds 1,000, and not how much memory that needs.
7. **Unicode's own line breaks are accepted.** A title, or a correction's `to`, may have U+0085 or
   U+2028, and `SHOW` sends them unescaped. A client that splits lines at those would misread it.

The owner has already settled three more, which act as NOTES.md says: chains of introductions, a tease
whose intervening story is dropped, and revisions that start again when a name is reused.

### What was tried, and held
- Advice in 2,500 random blocks, with introductions, priorities, slack and ties, against a separate
  search of every choice. Each piece of advice was accepted, and left the `over` that it promised.
- About 2,200 random corrections, with accents, emoji and several alphabets, against a separate model.
- Malformed and deeply nested JSON, line breaks in fields, requests around 128 KiB, times in 1970 and
  3000, the 1,001st bulletin and the 257th monitor.
- Strangers, each job's right to the cues and to `CORRECT` and `DELETE`, and a repeated `BEGIN`.
- Four producers racing `WRITE` and `CORRECT` under a mirror, through eight kills and restarts. No
  confirmed or mirrored change was lost. A data file that was halved, emptied or altered stopped the
  server with exit code 4, and a second server on the same folder got 3.
- 500 stories in 1,000 places, with 150 monitors. A scroll or an advance took under 40 ms. A mirror
  that was idle for 75 seconds still got the next change.

## 2027-01-07, second review, at 251fe08
No new bug was found. This review looked where the one above didn't: at whole broadcasts, timing on
air, a failing disk and crowded connections. The code is the same, so that review's two bugs still
stand. Stories are given as they are above.

### For the owner to decide
Each of these was seen in the built server. They follow NOTES.md or README.md, or fall where those are
silent, but could hurt a user.

1. **A nudge of the prompter during a clip makes a false overrun.** A block of 42 has `storm` on air,
   with two one-second lines and a clip of 20, and then `koala` 20 (optional). With 6 seconds of the
   clip left, `over` is 0. The prompter scrolls up a line and straight back. The whole clip is forecast
   again, so `over` is 15, and the advice is to drop `koala`, which would really leave 20 seconds empty.
2. **An optional introduction never gets its standby report.** A block of 60 has `intro` 10 (optional)
   and its `report` 50 (standby). It's 50 under with no advice, and an `ACCEPT` that adds the report gets
   `ERR unsafe`. So the introduction is left to air alone. If it's required, advice adds the report.
3. **Advice can add a tease or a report at the wrong moment.** A block of 60 has `tease` 5 (standby),
   `budget` 10, `intro` 10 and `report` 40, which both `tease` and `intro` introduce. With `intro` on air
   and the block 10 under, the advice adds the tease that was passed over. "Coming up later" would then
   be read between the introduction and the report. And in a block of 60 with `report` 50 (standby)
   ahead of its `intro` 10, the advice adds the report there, to air before its introduction.
4. **Advice drops an introduction across a join, and never brings it back.** A national block of 60 has
   `budget` 55 and `intro` 10 (optional), whose required report opens nsw's split. The advice drops
   `intro`, which it wouldn't do within one block. If `budget` is then cut to 50, there's no advice, and
   an `ACCEPT` that adds `intro` gets `ERR unsafe`.
5. **A story that the join cut off looks as if it fitted.** nsw has `storm` 40 on air in a block of 2, so
   `over` is 38. After a `BEGIN` on time, `over` is 0, and nothing says that the story was cut. Placing
   it again in nsw's next segment gets `ERR repeated`.
6. **A past block in which nothing aired has no `over` field.** README.md says when `advice` and `on_air`
   are left out, but not `over`. A display that relies on it could fail at a join.
7. **Refused monitors that keep sending can lock the director out.** With `STET_MEMORY=256M`, 700
   monitors each sent `AUTH` and then 50 `SHOW`s a second, read no replies, and reconnected when closed.
   The national director got `BYE full` in 10 tries of 12. Strangers with a wrong token did the same. At
   5 `SHOW`s a second, the director always got in. README.md names this gap, but rule 12 in NOTES.md has
   no such exception.
8. **Text without spaces is timed as one word.** A Chinese sentence of 13 characters has `words` 1, and
   `$1,234,567` counts as one word too. A script with many figures will run longer than its estimate.

### What was tried, and held
- About 1,100 random broadcasts, with 320,000 edits, cues and scrolls and over 600 restarts, against a
  separate model. After each request, it checked whether that was accepted, and all three feeds' stories,
  records, forecasts and back times. Each mirror equalled `SHOW`. Advice, on air too, always improved
  `over`, and never cut a required story or a report that was introduced.
- A broadcast of 500 stories with 100,000 lines, under 10 mirrors. No `ADVANCE` took over 41 ms, and a
  `CORRECT` of nearly every line held up a scroll for 0.1 s.
- 250 producers, or 250 monitors, watching 384 blocks. Their own requests took up to 1.4 s, but a new
  prompter got its mirror in 0.01 s.
- Writes that failed at a limit on file size got `not_saved`, and worked again once it was lifted. With
  the data folder removed or replaced while in use, no change got `OK`. A folder reached through a link
  worked. A server whose memory was full restarted, and after some `DELETE`s it took cues again.
- CRLF, repeated keys, half a surrogate pair, huge numbers, a leap second and the end of daylight saving.
- 300 requests sent at once by a mirror that then closed its sending side were all answered. A `DELETE`
  cut off before its line ending wasn't run. A mirror got `GONE` in all 50 races of `DELETE` and `CREATE`.
