# Live Bulletin Running Order
A TCP server for a news bulletin that splits into state segments and then rejoins the national
broadcast. Producers write and reorder stories while directors take them to air. Each studio and
prompter mirrors its own version, timed backward from the fixed joins, with the seconds over or under
and the stories to drop or add. Every change is on disk before it's confirmed or mirrored.

## Running it
```sh
stet build
export PRODUCER=$(od -An -N16 -tx1 /dev/urandom | tr -d ' ')
TOKENS="producer:$PRODUCER" tmp/main --listen 127.0.0.1:7700 --data data &
```
`TOKENS` is a list of `job:token` pairs, with commas between. A job is `producer`, `director.FEED`,
`prompter.FEED` or `monitor`, and may have several tokens. A *feed* is a region's name or `national`.
There's no TLS, so keep the server on the station's own network.

Once it's listening, this plans a one-minute split, and mirrors New South Wales (in bash):
```sh
exec 3<> /dev/tcp/127.0.0.1/7700
cat >&3 <<END
AUTH $PRODUCER
CREATE seven {"regions":["nsw","vic"],"starts":"2035-03-01T19:00:00+11:00","segments":[{"name":"states","split":true,"join":"2035-03-01T19:01:00+11:00"}]}
PRESENTER seven {"name":"ann","words_per_minute":180}
WRITE seven {"story":"storm","title":"Storm","script":["A storm has hit the coast."],"clip_seconds":58}
WRITE seven {"story":"koala","title":"Koala","clip_seconds":20}
PLACE seven {"feed":"nsw","segment":"states","story":"storm","presenter":"ann"}
PLACE seven {"feed":"nsw","segment":"states","story":"koala","presenter":"ann","role":"optional"}
WATCH seven {"feed":"nsw"}
END
head -n 9 <&3
```
It prints `OK` eight times, and then a `MIRROR` line that has
`"over":20,"advice":{"drop":["koala"],"add":[],"leaves":0}`.

## The protocol
The first line is `AUTH token`. `LIST` returns the bulletins' names. Every other request is a line
with a verb, a bulletin's name and a JSON object, which can be left out if it's empty. Each gets one
line in reply, in order: `OK`, `OK json` or `ERR code message`.

| Job | Verb | Fields (`?` if optional) | What it does |
|-|-|-|-|
| any | `SHOW` | feed | Returns that feed's version, as `order` and `stories` |
| any | `WATCH` | feed | Mirrors that version, in place of any earlier one |
| producer | `CREATE` | regions, starts, segments: [name, split?, join, slack?] | Makes a bulletin. A segment ends at its `join` |
| producer | `DELETE` | | Deletes a bulletin that isn't on air |
| producer | `PRESENTER` | name, words_per_minute | Adds a presenter, or changes their speed |
| producer | `WRITE` | story, replaces?, title, script?, clip_seconds?, introduces? | Writes the whole story. `script` is a list of prompter lines, and `replaces` is the revision that you started from |
| producer | `CORRECT` | from, to | Replaces a name in every title and script, apart from what has aired, and returns the `stories` that changed and any that it `skipped` |
| producer | `DISCARD` | story | Deletes a story that nothing uses |
| producer | `PLACE` | feed, story, segment, before?, presenter, role?, priority? | Puts a story in a running order, as `required` (the default), `optional` or `standby`. To share it, place it in several regions |
| producer | `MOVE` | feed, story, segment, before? | Reorders it. Without `before`, it goes last |
| producer | `SET` | feed, story, presenter?, role?, priority? | Changes who reads it, its role or its priority |
| producer | `REMOVE` | feed, story | Takes it out of that feed's running order |
| producer | `ACCEPT` | feed, segment, drop?, add? | Applies advice in one step, if it's still safe |
| producer | `SLACK` | feed, segment, seconds | Changes one block's slack, until its segment is over |
| director.national | `BEGIN` | segment | Takes every feed into the next segment, and its first story there |
| director.national | `FINISH` | | Ends the bulletin |
| director.FEED | `ADVANCE` | feed, from? | Ends the story on air, which `from` has to name, and starts the next |
| prompter.FEED | `SCROLL` | feed, story, line | Moves the prompter to a line, counting from 0 |

Names are lower-case letters, digits and hyphens. Times are RFC 3339, and are sent back in UTC.
src/refusal.stet lists the codes for a refused request, which changes nothing. The other codes are
`sign_in`, `busy`, `malformed`, `not_saved` and `unsure`. After `unsure` or no reply, a change may
have been saved. It's safe to repeat a `WRITE`, `BEGIN` or `ADVANCE`, which is refused the second
time if the first changed anything, unless the story has since been discarded, or the feed has run out
of stories again. The server may send `BYE reason` as it closes a connection.

**Take care when you reuse a name.** A story's revisions start again at 1 once it's discarded, or its
bulletin is deleted. A `WRITE` from an old copy can then replace the new story, if their revisions
happen to match.

**Have a tease name the report itself** in `introduces`, and not the report's introduction. Advice
then drops all three together, if they're optional and in one block. A tease that names the
introduction is dropped only by itself, and is never added.

### Correcting a name
One request corrects a name in the title and script of every story, whether it's placed or not:
```
CORRECT seven {"from":"Smyth","to":"Smith"}
OK {"stories":["koala","storm"]}
```
The reply lists the stories that changed, sorted by name, and may be empty. Each goes up by one
revision, and its timings follow the new text. They're saved and mirrored together, as one change.

- `from` may be several words. It matches exactly, case included, and never across two lines.
- It doesn't match next to a letter or digit of any alphabet, and an accent is part of its letter. So
  `Ann` matches in `Ann's`, but not in `Anna`, `JoAnn` or `Ann2`.
- `from` and `to` have to differ, and each is 1 to 500 bytes with no control characters. If a title, a
  line or the bulletin's scripts would get too long, the reply is `ERR full`, and nothing changes.

**What has aired keeps the old spelling.** A correction leaves whatever `WRITE` couldn't change. That's
all of a story that has ended in any region, even if another has yet to air it. For a story on air, it's
the title and the lines down to the furthest that a prompter has reached. Everything else is still
corrected. The reply then also has `skipped`, the stories with a match that was left, sorted by name, so
that you can warn their presenters. A story can be in both lists, and `skipped` is left out if it's empty:
```
OK {"stories":["koala","storm"],"skipped":["storm"]}
```

**If `to` contains `from`, look before you repeat a correction** after `unsure` or no reply. Correcting
`Wagga` to `Wagga Wagga` twice leaves four of them.

### Priorities and slack
These tell advice what matters, and how close is close enough. Neither changes a join, a back time or
`over`, and `ACCEPT` looks at neither.

- A story's **priority** is from 1 (the default) to 5, where 5 matters most. Give it in `PLACE` or
  `SET`. Each region gives a shared story its own. Advice drops a story above priority 1 only if
  dropping less important ones wouldn't make the join.
- A block's **slack** is how many seconds under it may be, from 0 (the default) to 600. A segment in
  `CREATE` gives its blocks one to start with, and `SLACK` changes one block's, even on air. A block
  that's within its slack gets no advice, but slack never excuses being over.

**A story that's left at priority 1 may be swapped out just for a closer fit.** Say that a two-minute
block has a budget story of 90 seconds and an optional fete of 20, with a koala of 30 on standby. It's
10 seconds under, so the advice is to drop the fete and add the koala. Either of these stops that. The
first says that the fete is worth keeping, and the second that the weather can fill 10 seconds:
```
SET seven {"feed":"nsw","story":"fete","priority":2}
SLACK seven {"feed":"nsw","segment":"states","seconds":10}
```
Advice makes the join first, then drops as few important stories as it can, and then leaves out as few
promised reports as it can. After that it comes as near to the slack as it can, makes the fewest
changes, and adds the most important stories. NOTES.md has the exact steps.

### Promised reports
A report is *promised* if any of its block's viewers has seen an introduction to it, or will see one
ahead of it. A story that's itself an introduction never is. Advice adds a promised report that's on
standby sooner than a closer fit, and will drop stories of priority 1 to make room. If the introduction
is optional, advice may drop that instead, but an `ACCEPT` that does both gets `ERR unsafe`.

**Advice can still leave a promised report out, and doesn't warn you.** That happens when:
- The block already makes its join within its slack, and so gets no advice.
- The report would make the block miss its join, or miss it by more. Any standby introductions ahead of
  it in the block are added with it, so those have to fit too.
- Making room would drop more stories above priority 1, or more important ones, than the join needs.
- There's room for only some of the promised reports.
- The report would come between another introduction and its own report.
- A segment began so early that its block has over two hours to fill (see NOTES.md).

### Mirrors
After `WATCH`, a `MIRROR json` line arrives whenever the version changes, between any replies. To
apply one, replace your `order`, add or replace the `stories` that it has, and forget those in
`removed`. The first has every story. `GONE` means that the bulletin was deleted.

A region's version has the national segments and its own part of each split. The national version has
every region's, and the stories that aren't placed yet. `order.blocks` has one block for each part:

- `segment`, `feed`, `join`, and a `stage` of `past`, `current` or `future`.
- `slack`: the seconds by which it may be under.
- `over`: the seconds by which it will miss its join, or did. It's negative when it's under.
- `advice`, if a change would help: the stories to `drop` and `add`, and the `over` that it `leaves`.
- `aired`: the stories that have ended, and when they `started` and `ended`.
- `on_air`, if a story is: its prompter's `line`, and when it probably `ends`.
- `waiting`: the rest, each with its `role`, its `priority`, its `seconds`, when it probably `starts`,
  and its `back_time`, which is when it must start to make the join.

A story on air is forecast from when its prompter reached the current line, so a scroll usually starts
that line, and the clip after it, again. **A nudge doesn't.** If the prompter scrolls up from the
furthest line that it has reached, and is back on it within 5 seconds by any route above it, the
forecast is as if it had never left. That's counted in the clock's whole seconds, and includes exactly 5.
While it's away, or if it's any later, `over` counts the whole clip again.

### Limits
The server holds 1,000 bulletins. Each can have 16 regions, 24 segments of up to an hour, 100
presenters, 500 stories with 1 MiB of scripts, and 1,000 places in its running orders. A script can
have 200 lines of 500 bytes, a clip can last an hour, and a presenter reads 60 to 400 words a minute.
A title can have 500 bytes too. A request can be 128 KiB, counting its JSON escapes.

A job, with all of its tokens together, may hold half of the connections that the server has room
for, rounded down. Each feed's director is a job of its own, and so is its prompter. A further `AUTH`
gets `ERR busy`, and its connection is closed. Nobody who has signed in is put off, and a place is
free again once its connection ends. The server has room for two connections for each MiB of memory,
if `ulimit -Hn` allows, so `STET_MEMORY=256M` gives 512. Several jobs together can still fill it, and
so can a flood of clients that haven't signed in and keep sending. A new client then gets `BYE full`.

**A client that reads nothing for 5 seconds, while the server is waiting to send it more, is reset.** A
mirror that's only idle stays connected. Until then, a client that has stopped partway through a version
holds one of the places that versions are sent from. Each job has one of its own, and they all share one
more for each 64 connections that the server has room for, which is 8 at 256M. While the shared places are
all held, each job's connections take turns at its own. So a job is only held up by its own slow or
stalled clients. Its `SHOW`s then wait, its mirrors skip ahead when their turn comes, and a mirror's other
requests can each take a second longer. At 256M, 256 stalled monitors can hold up the rest of the monitors
for about two minutes.

A place can take 7 MiB with the largest bulletin, so allow that much memory for each job in `TOKENS`. At
256M that bulletin leaves room for about a dozen jobs to stall at once, and more could exhaust it.

## What's proved
The proofs don't cover parsing a request or writing JSON. They take the store's word for how it keeps
rows, and say nothing of a call that panics. Most say what a request does if it's accepted. That it's
accepted when it should be is only tested, except for `BEGIN`.

- **Shared stories.** Every version has the bulletin's one copy of each story that it carries. At any
  one second, every region has the same national blocks, and the national version has each region's
  block just as that region does. An update turns the version that a client was last sent into
  exactly the latest one, however far behind it has fallen.
- **What has aired.** No command changes a story that has ended in any region, or the record of it,
  short of deleting a whole bulletin that's off air. No producer's command changes what's on air,
  where a prompter is, or any line down to the furthest that a prompter has reached. A finished
  bulletin stays finished, and a bulletin's regions and joins stay as they were asked for.
- **Advice** drops only optional stories and adds only standby ones. It never drops a report whose
  introduction those viewers have seen or will see, and never adds an introduction unless its report
  will follow it in that block. It never adds a report while it drops an introduction to it, unless that
  report is itself an introduction. `ACCEPT` keeps to the same rules, and changes only the roles of the
  named stories in that one block. Every required story stays required. A block that makes its join
  and is within its slack gets no advice.
- **Introductions.** Neither advice nor `ACCEPT` puts an unrelated story between an introduction and a
  report that was to follow it directly for any region's viewers, even across a join. The introduction
  may be waiting, on air or the last story that they saw. One that's on standby only protects a report
  in its own block.
- **Blocks and timing.** A version has one block for each part that its viewers see. A block has what
  aired, what's on air with its prompter's line, and the waiting stories in order, each at its own
  presenter's speed. From any story's back time, it and those after it reach the join on the second.
  From its forecast start, they miss the join by `over`. A block shows its own slack and its stories'
  priorities, and its join, back times and `over` would be the same with any others.
- **Cues.** `BEGIN` is accepted for the next segment of an unfinished bulletin, and for no other. It
  ends all that's on air, and starts each feed's first story that isn't on standby, all at the same
  second. `ADVANCE` ends the story that it names and starts that feed's next. `SCROLL` puts the
  prompter on the line that it names.
- **Edits.** `WRITE` keeps the story as it was sent, and only over the revision that it names. `PLACE`,
  `MOVE`, `SET` and `REMOVE` change the place that they name, and leave the others in their order.
  A place has the priority that `PLACE` or `SET` gave it, which `MOVE`, `WRITE` and `ACCEPT` keep.
  `DISCARD` deletes only the story that it names. `SLACK` changes only the slack of the block that it
  names, in a segment that isn't over, and no other edit changes a slack. An edit or a correction
  that's refused changes nothing.
- **Corrections.** `CORRECT` replaces each match, from left to right, in every title and line that may
  still change (see "Correcting a name"). It changes no other text, and no story's name, clip, report
  or place. It lists just the stories that changed, and each goes up by one revision. It lists as
  `skipped` just those with a match in text that can't change.
- **Who may do what.** Every change is a command, which runs as the job that its connection signed in
  as. Only producers create, edit or delete. A prompter only scrolls its own feed, and a director only
  ends and starts its own feed's stories, except that the national director begins each segment and
  finishes for all. No director reorders the stories that are waiting. A monitor changes nothing. A
  change gets `OK` only once the store says it's saved.
- **Consistency.** Every change keeps these true: a placed or aired story exists, and so do its
  presenter and any report that it introduces; no viewer gets a story twice; a feed has at most one
  story on air; a prompter is within its script; and a story's `words` is its script's count. So a
  mirror finds each story, presenter and line that it looks up. Data that's loaded from disk isn't
  checked for these again.

The rules on what has aired, on staying finished and on fixed joins are also checked at run time, as
each change is saved.

## What's only tested
- Parsing each line, and the job that a token's name gives.
- That a request reaches the right edit, cue or version with its own bulletin, and that what the edit
  or cue did is put back in the store.
- That each refusal has the right code, and that a correction's lists are sorted and reach the reply.
- That advice is given when a change would help, can be accepted, and `leaves` what it says. Also that
  it makes the join if it can, spares important stories, adds promised reports and follows the rest of
  its steps. The tests compare it with every change that `ACCEPT` would take. Just two facts are proved
  of its search: it never picks more seconds than it's given to fill, and it keeps a story above
  priority 1 if there's time for all that matter as much. Giving the search the right stories,
  priorities and time is only tested.
- That a bulletin which an older build saved opens, with the default priorities and slack.
- Splitting a script into words, and forecasting the segment on air from its prompter and the clock.
- That updates are written out and delivered, and that confirmed changes survive crashes and races.
- That a crowd of monitors doesn't hold up a prompter. It's only proved that no version is built
  without taking a turn.
- That clients which stop reading don't cost another job a connection, a reply or an update.
  test/stalled.stet runs crowds of them against the built server, with 256M.
- That a job gets exactly half of the connections, and gets each place back. It's only proved that no
  request is served without holding a place.
- The other limits. test/run.stet runs the largest bulletin, with 40 mirrors, through the built
  server.
