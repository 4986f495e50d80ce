# Notes

## Open questions
- **What does a project look like?** SPEC.md gives no format, but asks for line numbers. So a project
  is a text file in scratchblocks, the notation of Scratch's forums and of club worksheets. Scratch's
  own .sb3 files aren't read.
- **Which script goes first?** SPEC.md doesn't say. The checker assumes that any script that's ready
  may go next, and that it runs until it pauses. So it can report a race that one version of Scratch
  happens to settle the same way every time.

## Rules that must always hold
1. My script is said never to start only when no block that can run could start it.
2. A block after an endless loop never counts as a sender.
3. I'm told that a wait can't end, or that a block never runs, only if that's so however I play.
4. Every stuck script is traced to one root cause, and problems with the same cause are one thing to fix.
5. A race is reported only between scripts that can go in either order.
6. If the checker can't understand a line, it says which. It never skips the line and guesses.
