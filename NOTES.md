# Notes

## Open questions
- **Does a shared story have one presenter?** It's taken to have one title, script and clip. Each
  region chooses who reads it and whether it's required, so its estimated length can differ.
- **Who makes the join?** The national director does, for every region at once, and it cuts off a
  region that's still on air. The server times each region to the join, but never acts by the clock.
- **May a finished bulletin be deleted?** Yes, as a whole and with its record of what aired, since
  the server would otherwise fill up. That isn't counted as an edit.

## Rules that must always hold
1. A shared story is the same, word for word, in every region that carries it.
2. No edit changes what has already aired, in any region.
3. No edit moves a prompter off its line, or rewrites that line.
4. A suggested cut never includes a required story, or leaves an introduction without its report.
5. A version whose stories start at their back times reaches the join on the second, and all regions
   rejoin at the same second.
6. Only a feed's own director advances it, only its own prompter scrolls it, and only producers edit.
7. A change that was answered with `OK` survives a crash, and reaches every mirror.
