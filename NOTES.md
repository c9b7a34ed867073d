# Notes

## Open questions
- **What happens to a stone when its ice leaves the valley?** The spec lets ice leave, but gives a
  stone only three places. So the stone stays on the ground at the valley's foot. It's no part of a
  ridge, since the front didn't pause there.
- **How many stones are enough for a ridge?** The spec doesn't say. It's 15, unless the ranger
  chooses another number.

## Rules that must always hold
1. Ice is never less than nothing thick.
2. The amount of ice changes only by snow, by melting, or by leaving at the valley's foot.
3. Every stone that has fallen is on the ice, inside it or on the ground. None is lost, and none is
   left hanging where the ice has gone.
4. A ridge is labeled only where the ice really left enough stones, and its dates are theirs.
5. A retreating glacier doesn't slide back: its ice and its stones keep going downhill.
6. The layers never cross, and they stay inside the ice.
