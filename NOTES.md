# Notes
A **summary** is about one backup. A **report** is the shift report, which covers the whole shop.

## Rules that must always hold
1. An offset within tolerance of its baseline is never flagged. Every offset beyond tolerance is named, and so is every probable sign flip and swap.
2. A sign flip is named only when the saved value plus the baseline is within tolerance, and the saved value minus the baseline is not.
3. A swap is named only when both axes match each other's baselines.
4. A backup that lacks its trailer line, or is still growing, is left for later.
5. The watcher never writes to the baselines.
6. The shift lead hears about every finished backup, even if the relay is down or the watcher restarts. Once the watcher has found it, that holds even if it can't be checked yet and is then saved over or removed. The two exceptions are a state disk that stays full, and a file in held/ that can't be read.
7. A finished backup always gets a summary if its date or its contents differ from the last one summarized under its name. So does one that's seen being saved again while its controller's current backup has another name and the same date. Any other is a repeat, so a restart or a change of permissions adds nothing.
8. Each summary is mailed with a Message-ID of its own, unless `--report-at` leaves it to a report. A probable flip or swap never waits for a report, whatever its backup's date.
9. Mail keeps its order, apart from the limits that README.md gives. Backups that are ready together are summarized oldest date first, and then by name. Each controller's mails are one queue, and the reports are another. A queue reaches the relay in the order in which it was filled, also across an outage, a restart or a kill, and the reports neither wait for a controller's mails nor hold them up.
10. A mail that the relay won't take never keeps another from arriving, and never counts as sent. It holds up no other controller's mail, beyond the time that its tries take.
11. Every summary made with `--report-at` is in exactly one report, even across kills, outages and a disk that was full.
12. Each finding is named in a report when it appears or its values change. None is called cleared until a compared backup that isn't older lacks it, and an older backup never passes for an all-clear.
13. Parking a controller never changes another controller's paragraph, or makes the watcher forget a standing finding.
14. A report never says "nothing new" if it names a new finding, or can't see the shop.

## Other rules
- If a controller writes over its old bytes and stalls for longer than `--settle`, the mixture gets a summary, and so does the finished file.
- The summary after an alarm is mailed even if that alarm was on an older backup, or came before `--report-at` was turned on. If the summary before it can't be read, it's mailed to be safe.
- Whether a backup is older is settled when its summary is saved, by the files' full dates, with their fractions of a second. One with the same date as the current backup isn't older, and NOT CHECKED is never marked as older. An older backup's summary keeps its controller from being called silent.
- A current backup that can't be looked up is taken to be still there. After a restart, so is one that isn't found while part of its controller's folder can't be listed.
- A backup that waits in memory for a full state disk gets no summary if it's gone from the share and the watcher then stops.
- Every explanation that fits is named. A flipped or swapped axis is also listed as beyond tolerance.
- A swap is between two axes of the same offset. A tool's length and radius count as axes. If one of the two is within tolerance, the other is named as a drift.
- A new baseline doesn't reopen backups that were already compared.
- Writing to a file, or creating or renaming one under its name, counts as saving it again. Opening it without writing, or moving its folder, doesn't. A save that's no repeat gets a NOT CHECKED summary of its own, if it can't be compared.
- A save of the same bytes and date is also taken for a repeat if the watcher stops before it has saved a summary or a held copy, or if the file arrives along with its folder. So is one that raises no event, as while the folder can't be watched or when the queue of events overflows, unless a scan finds the file half-written. And so is one that follows a backup which hasn't been compared yet, since that one isn't current.
- A backup that never gets its trailer (even for a stray Ctrl-Z after it) is logged, and never mailed.
- A backup that can't be read, or whose baseline is missing or damaged, is only mailed as NOT CHECKED if that's still so at the next look, or when it has been saved over. By default that look comes 10 to 70 seconds later, or within two minutes if the backup is gone. Until then the watcher holds a copy, so it's compared or mailed as NOT CHECKED even if it's gone from the share. One that's still there is compared whenever the fault is put right.
- A backup gets one NOT CHECKED mail for each reason. One that can't be read may have changed, so after that mail it's compared again, even if it turns out to be the same as before.
- A backup that the share refuses as busy is taken to be still in its writer's hands, and is logged. Once it has gone 10 minutes without a change, it counts as one that can't be read. So does one that's listed, but always turns out to be missing or shorter.
- A file of more than 16 MiB counts as one that can't be read, unless its last 4 KB show that it has no trailer.
- A controller's backups may be at any depth in its folder. Names that begin with a dot are ignored. Links, files outside any controller's folder, and folders that can't be listed are logged and passed over.
- The domain of `--from` has to be a host name, since the relay is greeted with it.
- A mail or report that fails is tried again without end, after a delay that grows from 10 seconds to 5 minutes. It's also tried at once when its queue has a new mail, which only goes first if that try fails for the earlier one's own sake. The replies that mean too large are 552, 5.3.4 and 5.2.3, and a shortened mail says where to find the rest.
- A queue's minute of temporary refusals begins at the first, and goes on from one mail to the next, and through an outage. A restart begins it again. It's over once no mail in the queue has a 4xx as the relay's last word on its text. A refused mail that others are waiting for is tried again when the minute is up, however long its own delay.
- A refusal before a mail's text, and not for its size, keeps the later ones in its queue waiting for as long as it lasts. A mail fails for its own sake, and is passed, when the relay has just refused its size even when shortened, or has refused it for good or broken off once its text was under way. It's also passed if its file is damaged, or can't be read at two tries running.
- A crash or a lost reply can send a mail twice. Both copies have the same Message-ID. If a mail can't be moved to sent/, its controller's later ones are sent but stay in the outbox too, so that a restart repeats them in order. A signal gives a mail that's under way 15 seconds to finish.
- While the state folder's disk is full, new backups wait in memory, with no limit. When there's room, each controller's are summarized in the order in which they settled. A file in held/ that can't be read does the same to later backups of its name. Both are logged.
- In a state folder from the first release, the waiting mails go first, and keep their Message-IDs. Which of its summaries was the last under a name goes by their files' dates. If those are lost, or two names only differ in characters that can't be printed, a backup may be mailed once more.
- In a state folder from a release that had no current backups, a controller gets one with its next compared backup. Until then, its last summary stands in for one in telling a repeat, unless that's NOT CHECKED or can't be read.
- Only one watcher can use a state folder at a time.
- Reports ignore the summaries that were made without `--report-at`.
- A paragraph names each standing flip and swap under "Standing", even one that it has just named as new. A finding whose baseline value has changed is new.
- A report that's on time doesn't wait for a backup that's still settling. One that's over 3 seconds late, or is due just after a start or the share's return, waits for the backups that are there, and for the second try of any that can't be checked yet. It doesn't wait for one that keeps growing or is busy.
- A time that daylight saving skips is due at the jump, and one that it repeats is only due the first time. Times that are due at the same moment, as when daylight saving skips two, get one report, under the latest. If `--report-at` is changed, a new time that has passed since the last report counts as missed.
- A step back of the clock is measured to the nearest second, from the latest time that it has reached, so small steps add up. The clock is read each second, and a time that may have come between a large step and the next reading gets a report.
- After a step back that's made while the watcher is stopped, it only goes by the new time if, at the start, that's over 3 hours before the last report (or the first start, if there has been none). Otherwise the times up to that report get none.
- The time zone is read at the start, and one that the machine doesn't have stops a start with `--report-at`. A backup's date is always shown in UTC.
- Once the reports have begun, a watcher with `--report-at` logs the loss of the share and keeps looking, also after a restart. A share or baselines that can't be opened still stop the first start with the option, and any start without it. The last report then waits for a start that works.
- A report that can't be saved is tried again each minute. `CHECK THE FOLDERS` comes before any counts in the subject, and such a report also lists the controllers that the last report did, or would have but for `--parked`. Otherwise a controller with no baseline, folder or covered summary is left out, along with its standing flips.
- If a summary's note in shift/ is damaged, or can't be read at two tries, the report gives the summary's file name in place of its lines. If shift/book is damaged, that's logged, and findings begin afresh.
- A name in `--parked` can't be empty or repeated, or have a comma, but needn't have a baseline or a folder. A report goes by the list that's in force when it's made, and keeps its text while it waits for the relay. Without `--report-at`, the list only affects the one last report. A report that's shortened for the relay may lose its "Parked" line.
