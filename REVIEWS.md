# Reviews

## 2027-01-07, at d8f939c
**No bug found.** I ran the built program with real files, signals and a small relay, and tried:

- odd names, line endings, trailers, values and dates; links and pipes; wrong options; a full stdout
- a share and baselines that are lost, replaced or repointed, also across a restart
- a relay that's down, refuses a text or has a SIZE limit; daylight saving by the real clock
- 330 random backups under repeated kills, against a separate model: every finding was right, each summary was in the report once, and every flip or swap was mailed in order
- 60,000 backups (a restart takes 4 s), and one of 16 MiB with 1.6 million findings (830 MB)

I didn't try TLS, a network mount, a full state disk, or setting the clock.

### For the owner to decide
I saw each of these. The first nine follow a rule or limit in README.md or NOTES.md, but could hurt a shop. The worst come first. The baseline is `G54 X=-125400 Y=88250`, and a flipped backup has `X=125400`.

1. **An older backup can clear a flip that's still on the machine.** `mon` (clean) and `tue` (flipped) have been reported. Someone tidies `mon` into `old/`. The last mail is then "all offsets within tolerance", and the report says "Cleared, probable sign flip" and "Standing: all offsets within tolerance". The same happens when `day` meets a baseline in mid-edit and `night` doesn't. The last mail was also wrong when 600 dated backups were moved in, newest first, and when 513 were copied in while the watcher was held up (400 went by date). Should a backup that's older than the last one compared be able to clear anything?
2. **One temporary refusal reverses two mails.** The relay answers 451 once, after the text of clean `day`. Flipped `night` arrives, and ten seconds later so does "all offsets within tolerance". Should a 4xx let a later mail pass?
3. **A report can say "nothing new" when it sees no machines at all.** The share and the baselines are both empty folders, as unmounted ones are. The report has that subject and no text, and the standing flip isn't named.
4. **A report can say "nothing new" above a new finding.** With `--parked mill`, a backup that's off by 400 gets no mail, and its paragraph is under that subject. The ticket gives it no paragraph at all. This is the open question in NOTES.md.
5. **A large mail can hide findings.** With a relay limit of 20 KB, 400 drifts on `lathe` shorten the report, and no mail then names `mill`'s new drift. If the relay says only `554 message too big`, a summary of 500 flips is never shortened, so it never arrives.
6. **A flip can go unmailed.** It does if it's saved over while the watcher is stopped. It also does, with only a log line, if its file has CR-only line ends, is in UTF-16, or has a space before `%END` or a comment, NULs or Ctrl-Z after it. A controller that saves over its old bytes and stalls gets a false all-clear first.
7. **One start without `--report-at` forgets a standing flip.** The next report says "nothing compared yet".
8. **A working controller can be called SILENT.** One with no clock saves the same values to the same name each shift. Each save is a repeat, so the report can't tell it from a dead one.
9. **A lease on one backup delays every controller's alarms,** by 45 s in my try.

Neither page mentions these three:

10. **A baseline can't be a link that leads out of `--baselines`.** With `mill.txt -> ../archive/mill-rev3.txt`, the backup is mailed as NOT CHECKED, with "access is denied", though the file can be read. A link within the folder works.
11. **A second `--parked` replaces the first,** with no warning. `--parked a --parked b` calls `a` SILENT.
12. **Time grows with the square of one offset's drifted axes.** With 200,000 of them (3 MB), another controller's flip waited 156 s. I know of no controller that has so many, so I don't count it as a bug.
