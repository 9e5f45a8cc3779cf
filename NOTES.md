# Notes

## Rules that must always hold
1. A shared story is the same, word for word, in every region that carries it.
2. No edit changes what has already aired in any region, moves a prompter off its line, or rewrites
   that line. Deleting a finished bulletin whole, with its record of what aired, isn't an edit.
3. A suggested cut never includes a required story, or leaves an introduction without its report.
   An introduction is only suggested if its report will follow it.
4. Advice never puts an unrelated story between an introduction and the report that was to follow it
   directly, even across a join or once the introduction has ended.
5. If an allowed choice would make the join, advice never leaves the block over. Nor does it drop a
   story above priority 1, if such a choice drops only less important ones, or none.
6. A block that makes its join, and is within its slack, gets no advice.
7. A version whose stories start at their back times reaches the join on the second, and all regions
   rejoin at the same second. Priority and slack never change a back time or `over`.
8. A bulletin's regions, segments and joins never change, and once it's finished it stays off air.
9. No viewer gets a story twice, so one that's placed or aired nationally can't also be in a region.
   A feed has at most one story on air, and a prompter stays within its script. A story that's placed
   or has aired exists, and so does its presenter.
10. Only a feed's own director advances it, only its own prompter scrolls it, and only producers edit.
11. A change that was answered with `OK` survives a crash, and reaches every mirror.
12. A correction changes no text but its matches, and no story's name, clip or place. If it's refused,
    it changes nothing. Otherwise its reply names every story in which it passed over a match.
13. One job's clients can't keep another job from signing in, or cost it a connection, a reply or an
    update by not reading. The exception is a flood of refused clients that keep sending, whether their
    token was wrong or their job was `busy`. That can fill the server, and keep any job from signing in.

## Other rules

### Stories and places
- A bulletin's times lose any fraction of a second.
- A title or a script's line can't have an ASCII control character. Anything else is kept as it is.
- A story's length is its words at its presenter's speed, rounded up to a second, plus its clip.
  So a shared story's length can differ between regions.
- Every run of characters between spaces, including no-break ones, counts as a word. So `$1,234,567` is
  one word, and a script with many figures will run longer than its estimate.
- A story that misses its segment stays there without times, until it's moved or removed. Nothing can
  be placed in a segment that's over.
- A priority or a slack that isn't a whole number in its range is `malformed`, even if it's `null`.
- A producer's own `SET`, `MOVE` or `REMOVE` may cut a required story, or part an introduction from
  its report. Only advice is held to rules 3 and 4.

### On air
- The national director makes the join, for every region at once, and it cuts off a region that's
  still on air. The server never acts by the clock. That director may `BEGIN` a segment early or late,
  and may `FINISH` in any segment.
- A prompter that overshoots and comes back hasn't been nudged. The overshoot makes a new furthest
  line, so the line that it comes back to is timed afresh. If it then returns to the furthest line within
  5 seconds, that ends a nudge, and the forecast is from the overshoot again.
- A later segment is forecast to start at the join before it, or now if that has passed.
- `over` doesn't count up while a presenter stays on one line, until the story was due to end.
- A feed that has run out of stories has nothing on air, and its `over` counts up to the join. An
  `ADVANCE` there is accepted and changes nothing, so a repeat of it starts any story placed since.
- The connections that share a job take turns to be sent their versions. So a crowd of monitors slows
  only the monitors, and a prompter's display should sign in as `prompter.FEED`.

### Corrections
- A match in fixed text doesn't raise a revision, or count toward `full`.
- Letters and digits are Unicode's categories L and Nd. A combining mark (M) is part of the letter or
  digit that it follows. One that follows anything else, as in an emoji, bars no match.

### Advice
- Advice chooses among the changes that `ACCEPT` would take, including no change. Each of these steps
  only settles the ties that the earlier ones leave:
  1. It makes the join, or else is the least over.
  2. It drops the fewest stories of priority 5, then of 4, then of 3, then of 2.
  3. It leaves the fewest of the block's reports both promised and on standby, counted after the change.
  4. It's the least under, where anything within the slack, or exactly on it, counts as on time.
  5. It makes the fewest changes.
  6. It adds the most stories of priority 5, then of 4, then of 3, then of 2.
  7. It's the least under, in true seconds.
- `ACCEPT` doesn't look at lengths or the clock.
- A segment that begins very early can leave over two hours to fill, not counting the stories that
  could be dropped. Its block then gets advice only if it's over. If the seconds to fill times the
  stories to choose from exceed 4 million, that advice keeps to steps 1 and 2, but maybe not the rest.
- Advice treats a report and its introductions in the same block as one, whose priority is the highest
  among those of them that would be dropped or added. It keeps a report whose introduction is in
  another block that the same viewers see. If some are optional and others are on standby, they can
  only be dropped, unless the report is promised and on standby.
- Each region's viewers are followed from the last story that they saw, which may be on air, through
  those waiting in segments that aren't over. A story that was passed over is still waiting.
- If for any viewers only standby stories lie between an introduction and its report, advice adds none
  of them, except another introduction to that report, and `ACCEPT` refuses them as `unsafe`. That holds
  whatever the two's roles, but an introduction on standby only protects a report in its own block. A
  report that's barred keeps its own introductions out too.
- If a required or optional story lies between the two, the introduction is a tease and bars nothing,
  even if the same advice drops that story.
- An introduction to an introduction is never added. It's dropped by itself, and only then can the
  other two go, so there's no advice if dropping it alone doesn't help.
