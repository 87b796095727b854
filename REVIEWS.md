# Reviews

## 2027-01-07, at d8f939c
**No bug found.** I ran the built program with real files, signals and a small relay, and tried:

- odd names, line endings, trailers, values and dates; links and pipes; wrong options; a full stdout
- a share and baselines that are lost, replaced or repointed, also across a restart
- a relay that's down, refuses a text or has a SIZE limit; daylight saving by the real clock
- 330 random backups under repeated kills, against a separate model: every finding was right, each summary was in the report once, and every flip or swap was mailed in order
- 60,000 backups (a restart takes 4 s), and one of 16 MiB with 1.6 million findings (830 MB)

I didn't try TLS, a network mount, a full state disk, or setting the clock.

### For the owner to decide
I saw each of these. The first nine follow a rule or limit in README.md or NOTES.md, but could hurt a shop. The worst come first. The baseline is `G54 X=-125400 Y=88250`, and a flipped backup has `X=125400`.

1. **An older backup can clear a flip that's still on the machine.** `mon` (clean) and `tue` (flipped) have been reported. Someone tidies `mon` into `old/`. The last mail is then "all offsets within tolerance", and the report says "Cleared, probable sign flip" and "Standing: all offsets within tolerance". The same happens when `day` meets a baseline in mid-edit and `night` doesn't. The last mail was also wrong when 600 dated backups were moved in, newest first, and when 513 were copied in while the watcher was held up (400 went by date). Should a backup that's older than the last one compared be able to clear anything?
2. **One temporary refusal reverses two mails.** The relay answers 451 once, after the text of clean `day`. Flipped `night` arrives, and ten seconds later so does "all offsets within tolerance". Should a 4xx let a later mail pass?
3. **A report can say "nothing new" when it sees no machines at all.** The share and the baselines are both empty folders, as unmounted ones are. The report has that subject and no text, and the standing flip isn't named.
4. **A report can say "nothing new" above a new finding.** With `--parked mill`, a backup that's off by 400 gets no mail, and its paragraph is under that subject. The ticket gives it no paragraph at all. This is the open question in NOTES.md.
5. **A large mail can hide findings.** With a relay limit of 20 KB, 400 drifts on `lathe` shorten the report, and no mail then names `mill`'s new drift. If the relay says only `554 message too big`, a summary of 500 flips is never shortened, so it never arrives.
6. **A flip can go unmailed.** It does if it's saved over while the watcher is stopped. It also does, with only a log line, if its file has CR-only line ends, is in UTF-16, or has a space before `%END` or a comment, NULs or Ctrl-Z after it. A controller that saves over its old bytes and stalls gets a false all-clear first.
7. **One start without `--report-at` forgets a standing flip.** The next report says "nothing compared yet".
8. **A working controller can be called SILENT.** One with no clock saves the same values to the same name each shift. Each save is a repeat, so the report can't tell it from a dead one.
9. **A lease on one backup delays every controller's alarms,** by 45 s in my try.

Neither page mentions these three:

10. **A baseline can't be a link that leads out of `--baselines`.** With `mill.txt -> ../archive/mill-rev3.txt`, the backup is mailed as NOT CHECKED, with "access is denied", though the file can be read. A link within the folder works.
11. **A second `--parked` replaces the first,** with no warning. `--parked a --parked b` calls `a` SILENT.
12. **Time grows with the square of one offset's drifted axes.** With 200,000 of them (3 MB), another controller's flip waited 156 s. I know of no controller that has so many, so I don't count it as a bug.

## 2027-01-07, at 8b49030
**One small bug, in setting the clock back.** I looked where the review above didn't, with the built program. A tracer around it faked its clock, a full disk and a network share's errors. I tried:

- TLS: 1.2 and 1.3, an untrusted or misnamed certificate, a stalled or garbled handshake, replies slipped in before it, a killed helper, and 1,200 mails with no leak
- a state disk that's full, or fails at random, under kills and restarts: in 20 runs with 1,648 backups, each summary was in one report, and each alarm was mailed in order
- the clock set forward, back, and to 1970; other ways to write TZ, the folders and the addresses
- folders that are renamed, hidden, exchanged or 300 deep; a share that fails between settling and reading
- state folders that the first release and the one before `--parked` wrote
- the order of 20,000 mails that were sent while the checks went on, and one report on 20,000 summaries

I didn't try a real network mount or a power cut.

### Bugs
1. **A report is skipped after the clock is set back by more than 3 hours.** The zone is UTC, the times are 06:15, 14:15 and 22:15, and the baseline is `G54 X=-125400 Y=88250`.
   - **Input:** The clock is 4 hours fast, and a report goes at its 14:15. At its 17:00, it's set back to 13:00. At 14:00, `mill/a` is saved with `X=-125000`.
   - **Right answer:** `Shift report 2027-01-07 14:15: 1 new`, at 14:15 by the new time. NOTES.md says "If it's set back by more, reports go by the new time". That report does come if the same 4 hours are taken off at 15:00.
   - **What it did:** Nothing was mailed or logged at 14:15. The drift was first mailed at 22:15, a shift late.
   - It also happens when no report would be repeated. After a first start at 08:00, with the clock set back from 10:00 to 06:00, no report for 06:15 ever comes.

### For the owner to decide
I saw each of these, and the worst come first. The numbers go on from the list above. A flipped backup has `X=125400`. These follow a rule or limit in README.md or NOTES.md:

13. **A flip that's made again goes unmailed, if a controller with no clock uses two names.** It saves `day` flipped, `night` clean, and `day` flipped again, all dated 1980-01-01. The third is a repeat under its name (rule 8). The last mail is an all-clear, and the report says "Standing: all offsets within tolerance". With one name, this was a fault that a ticket had mended. Should a repeat have to match the controller's last backup too?
14. **Any file with a trailer in a controller's folder can clear its flip.** Someone copies the baseline there, to load it into the machine. The mail says "all offsets within tolerance", and the report says "Cleared, probable sign flip". A file with only `%END` clears it too, as "2 missing".
15. **Refused mails delay another controller's alarm.** The relay takes 2 s to answer 554 to each of `mill`'s 30 waiting mails. `saw`'s flip waited 59 s. README.md gives that limit for a relay that stalls, but rule 10 says that a failed mail holds up no other controller's.
16. **A report's subject can say "nothing new" while the share is down.** The share failed after a clean backup, with a flipped one still unread. Only the report's text said that the share can't be listed. The flip was mailed once it was back.
17. **A start with the clock at 1970 repeats the last report.** Once the clock is put right, a second report for 06:15 comes, and calls a working machine SILENT.
18. **Things that aren't machines are SILENT in every report,** such as `lost+found` in the share, or `README.txt` among the baselines. And `--parked "a, b"` doesn't park `b`, though the last line seems to name it.
19. **A full mailbox counts as a mail that's too large.** After one `552 5.2.2` to the recipient, a nine-line summary arrived whole, but ended "The relay refused the whole summary for its size".

Neither page mentions this one:

20. **A relay that takes over a minute to greet never gets a mail.** With 65 s, each try timed out, and that was only logged. RFC 5321 advises waiting 5 minutes.
