# Notes

## Open questions
- **What does a backup look like?** SPEC.md gives no format, so README.md defines a plain one. A controller that writes another needs src/offsets.stet changed.
- **Is there one tolerance for the whole shop?** Assumed so. A difference of exactly the tolerance is within it.
- **Is a summary for one backup, or for a shift?** Nothing says when a shift ends, so each backup gets its own mail. A clean backup gets one too, so that silence never passes for good news.
- **What if two axes match each other's baselines, but one is also within tolerance of its own?** Naming the swap would flag that one, so only the other is named, as a drift.

## Rules that must always hold
1. An offset within tolerance of its baseline is never flagged.
2. Every offset beyond tolerance is named, and so is every probable sign flip and swap.
3. A sign flip is named only when the saved value plus the baseline is within tolerance, and the saved value minus the baseline is not.
4. A swap is named only when both axes match each other's baselines.
5. A backup that lacks its trailer line, or is still growing, is left for later.
6. The watcher never writes to the baselines.
7. The shift lead hears about every finished backup, even if the relay is down or the watcher restarts.
