# Notes

## Open questions about the spec
- **Which limits do interpreters state?** The spec doesn't list them. Here each states two: the longest turn, and the shortest rest between two of their own turns. Without a rest, a one-minute turn would count as relief.
- **May a handover fall inside a segment that isn't marked unbroken?** The spec says that handovers are chosen between segments, and also that they never fall inside an unbroken one. Here they may, on a whole minute, but as seldom as the limits allow.
- **Is preparation a limit or a preference?** Here it's a preference. It never makes a meeting fail, and never causes an extra handover inside a segment.
- **How long is looking time?** Here it's the segment's slides times the meeting's seconds for each slide, rounded up to whole minutes, and it all comes before the segment. To look at slides in batches, split the talk into several segments.

## Rules that must always hold
1. The interpreters never swap in the middle of something that I marked unbroken.
2. Every spoken minute has exactly one interpreter. Nobody signs for longer than their longest turn, or starts again before they've had their rest.
3. If my order can be interpreted within those limits, I get turns. If it can't, I'm shown the first minute that no choice of turns can cover.
4. I get time to look at slides before they're discussed, and nobody speaks or signs during it.
5. Looking time and silent reading never count as interpreting time.
6. The agenda and the turn sheet tell the same story as the screen.
7. I don't lose my outline: each change is saved, or I'm told that it wasn't, and a file that can't be read is left alone.

## Other rules
- Silence counts as rest. After a silence as long as their shortest rest, the same interpreter may start a new turn. A shorter one leaves the turn running.
- All of a demonstration counts as interpreting time, since someone may speak at any point of it.
- Silent reading gets no looking time, since nothing is being discussed.
