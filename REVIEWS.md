# Reviews

## 2027-01-07, at c11b3e1
Two bugs were found, by talking to the built server. Below, a story is a clip with no script, and is
given with its seconds. It's required unless it's marked.

### Bugs
**1. Advice parts an introduction from its report when a join lies between them.**

- *Input.* A national segment `top` of 20 seconds has only `intro` 20, which introduces `report`. The
  next segment is a split of 60, in which nsw has `filler` 20 (standby) and then `report` 40. So in
  nsw the report follows its introduction directly.
- *Right answer.* No advice, and `ERR unsafe` for an `ACCEPT` that adds `filler`. Rule 11 in NOTES.md
  says that advice never puts an unrelated story between an introduction and the report that was to
  follow it directly, and README.md called that proved. The detailed rule in NOTES.md speaks only of
  one block, but the harm is the same: the presenter leads into one story and viewers get another.
- *What it did.* It advised `{"drop":[],"add":["filler"],"leaves":0}`, and `ACCEPT` got `OK`. After
  the two `BEGIN`s, nsw had aired `intro` and had `filler` on air, with `report` still waiting.
- It happens at the rejoin too. An nsw block of 30 has `intro` 10 and then `koala` 20 (standby), and
  the report opens the next national segment. The advice is to add `koala`.

**2. Monitors that stop reading get the national director cut off.**

- *Input.* Start the server with `STET_MEMORY=256M`, as in README.md. Write 500 stories, each with 40
  lines of 52 bytes, which is just within the limit on scripts. The national director sends `WATCH`
  for `national`, and reads all that comes. Then 256 monitors, which is their share, sign in, send the
  same `WATCH` and read nothing. Meanwhile a producer sends a `CORRECT` that changes every story.
- *Right answer.* The director stays connected, and is sent the change. NOTES.md says that a crowd of
  monitors slows only the monitors, and README.md that nobody who has signed in is put off.
- *What it did.* In both runs the director's connection was reset, with no `BYE`. For about two
  seconds, a new one was also reset once it had sent `WATCH` (22 tries in each run). The log had
  `task stopped: Memory`. The server then recovered. A prompter with a small version wasn't cut off,
  and nobody was when the monitors kept reading, or with no `STET_MEMORY` on a 24 GiB machine.

### For the owner to decide
Each of these was seen. They follow NOTES.md or README.md, or fall where those are silent, but could
hurt a user.

1. **`CORRECT` leaves a misspelling that's still to be read, and doesn't say so.** `storm` is on air in
   nsw and waiting in vic. Its first line keeps `Smyth` for vic too, though the reply lists `storm` as
   changed. Once it has ended in nsw, none of it can be corrected. This is NOTES.md's open question.
2. **`CORRECT` misses a name that only looks the same.** `Zoë` doesn't match when the script has `e`
   and a combining accent, and `Smyth Jr` doesn't match across a no-break space. Pasted text can have
   either. It also turns a `Wagga Wagga` that was already right into four, the first time that `Wagga`
   is corrected to `Wagga Wagga`. README.md only warns of repeating it.
3. **Advice can leave an introduction leading into the wrong story.** A block of 60 has `intro` 10, its
   `report` 45 (standby) and `filler` 50 (standby). The advice adds `filler` and not `report`, for the
   closer fit, and nothing warns that the report won't air.
4. **An introduction stops protecting its report once it has ended.** A block of 60 has `intro` 5 on
   air, `filler` 20 (standby) and `report` 30 (standby), and the advice adds `report`. If the director
   advances first, so that nothing is on air, it adds both, and `filler` airs next.
5. **An optional tease for a required report can't be dropped.** A block of 60 has `tease` 10
   (optional) and `report` 55. It's 5 over with no advice, and an `ACCEPT` that drops the tease gets
   `ERR unsafe`. So the join cuts off the report, unless a producer uses `SET`.
6. **Stored bulletins can stop the one that's on air.** With `STET_MEMORY=256M`, memory ran short at
   the 100th bulletin with 1 MiB of scripts. A director's `ADVANCE` in another bulletin then got
   `ERR not_saved`. README.md says that the server holds 1,000, and not how much memory that needs.
7. **Unicode's own line breaks are accepted.** A title, or a correction's `to`, may have U+0085 or
   U+2028, and `SHOW` sends them unescaped. A client that splits lines at those would misread it.

The owner has already settled three more, which act as NOTES.md says: chains of introductions, a tease
whose intervening story is dropped, and revisions that start again when a name is reused.

### What was tried, and held
- Advice in 2,500 random blocks, with introductions, priorities, slack and ties, against a separate
  search of every choice. Each piece of advice was accepted, and left the `over` that it promised.
- About 2,200 random corrections, with accents, emoji and several alphabets, against a separate model.
- Malformed and deeply nested JSON, line breaks in fields, requests around 128 KiB, times in 1970 and
  3000, the 1,001st bulletin and the 257th monitor.
- Strangers, each job's right to the cues and to `CORRECT` and `DELETE`, and a repeated `BEGIN`.
- Four producers racing `WRITE` and `CORRECT` under a mirror, through eight kills and restarts. No
  confirmed or mirrored change was lost. A data file that was halved, emptied or altered stopped the
  server with exit code 4, and a second server on the same folder got 3.
- 500 stories in 1,000 places, with 150 monitors. A scroll or an advance took under 40 ms. A mirror
  that was idle for 75 seconds still got the next change.
