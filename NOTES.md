# Notes

## Open questions
- **What does a backup look like?** SPEC.md gives no format, so README.md defines a plain one. A controller that writes another needs src/offsets.stet changed.
- **Is there one tolerance for the whole shop?** Assumed so. A difference of exactly the tolerance is within it.
- **Is a summary for one backup, or for a shift?** Nothing says when a shift ends, so each backup gets its own mail. A clean backup gets one too, so that silence never passes for good news.
- **What if two axes match each other's baselines, but one is also within tolerance of its own?** Naming the swap would flag that one, so only the other is named, as a drift.
- **Must a backup be reported if it's gone before the watcher can keep it?** Assumed not, since nothing is left to compare. That's one that's saved over or removed before it has settled and been read, as while the watcher is stopped. It's also one that waits in memory for a full state disk, if it's gone from the share and the watcher then stops. Giving each backup a name of its own avoids both.
- **Should the shift lead be told when a controller falls silent?** Assumed not. A backup that never gets its trailer (even for a stray Ctrl-Z after it) and a file or folder that can't be listed are only logged, and a controller that saves nothing isn't noticed. The alternative is a mail after a set time with no finished backup.
- **Does a controller empty its file before it saves again?** Assumed so. If it writes over the old bytes and stalls for longer than `--settle`, the old trailer makes the mixture look finished. That's mailed, and so is the finished file. The alternative, waiting until the file is closed, only works on a local disk.
- **Who notices that the watcher itself is held up?** Assumed that whoever runs it does. No new backup is mailed while the state disk is full, and meanwhile they all stay in memory, with no limit. A file in held/ that can't be read does the same to later backups of its name. Both are logged. A mount that hangs, or output that nobody reads, stops all checks and mail with no log line, and a program that won't give up its lease on a backup stops them for a minute at each look. The alternative is a regular mail that says it's still working.

## Rules that must always hold
1. An offset within tolerance of its baseline is never flagged.
2. Every offset beyond tolerance is named, and so is every probable sign flip and swap.
3. A sign flip is named only when the saved value plus the baseline is within tolerance, and the saved value minus the baseline is not.
4. A swap is named only when both axes match each other's baselines.
5. A backup that lacks its trailer line, or is still growing, is left for later.
6. The watcher never writes to the baselines.
7. The shift lead hears about every finished backup, even if the relay is down or the watcher restarts. Once the watcher has found it, that holds even if it can't be checked yet and is then saved over or removed. The last open question has the two exceptions.
8. A finished backup that differs from the last one reported under its name, in its date or its contents, is always mailed, with a Message-ID of its own. Any other is a repeat, so a restart, or copying the same file in again with its date, mails nothing.
9. A controller's mails arrive in the order of its backups, apart from the limits that README.md gives. Backups that are ready together are reported oldest date first, and then by name. Mails reach the relay in the order of their reports, also across an outage, a restart or a kill.
10. A mail that the relay won't take never keeps another from arriving, and never counts as sent. A failed mail holds up no other controller's.

## Other rules
- Every explanation that fits is named. A flipped or swapped axis is also listed as beyond tolerance.
- A swap is between two axes of the same offset. A tool's length and radius count as axes.
- A value that's missing from the backup, or isn't in the baseline, is named too.
- A backup that's saved again with a new date is reported again, even with the same values, and so is one that's renamed. A new baseline doesn't reopen backups that were already compared.
- A backup that never gets its trailer is logged, and never mailed.
- A finished backup with a line that can't be understood is mailed as NOT CHECKED, with the line's number.
- So is a backup that can't be read, or whose baseline is missing or damaged, if that's still so at the next look, or when it has been saved over. By default that look comes 10 to 70 seconds later, or within two minutes if the backup is gone. Until then the watcher holds a copy, so it's compared or reported even if it's gone from the share. One that's still there is compared whenever the fault is put right.
- A backup that the share refuses as busy is taken to be still in its writer's hands, and is logged. Once it has gone 10 minutes without a change, it counts as one that can't be read. So does one that's listed, but always turns out to be missing or shorter.
- A file of more than 16 MiB counts as one that can't be read, unless its last 4 KB show that it has no trailer.
- Backups that wait for a full state disk are reported in the order in which they settled.
- A controller's backups may be at any depth in its folder. Names that begin with a dot are ignored. Links, files outside any controller's folder, and folders that can't be listed are logged and passed over.
- The domain of `--from` has to be a host name, since the relay is greeted with it.
- A mail that fails is tried again without end, after a delay that grows from 10 seconds to 5 minutes. It's also tried at once when its controller has a new mail, which only goes first if that try fails for the earlier one's own sake. If the relay answers that it's too large (552, 5.3.4 or 5.2.3), its first 50 lines are sent, with the place to find the rest.
- A crash or a lost reply can send a mail twice. Both copies have the same Message-ID. A signal gives a mail that's under way 15 seconds to finish.
- While the state folder's disk is full, new backups wait in memory, and are reported when there's room.
- Only one watcher can use a state folder at a time.
