# Reviews

## 2027-01-07, at 3de07dd (after unanimous fallbacks)

**No bug found.**

### What was tried
- 140,000 random councils of 1 to 10 chapters, with crashes, losses from 0 to 99% and both kinds of
  fallback. A checker written for this review compared each rejection, row, trace step, skip and
  late crash with the rules. It also reran each further ballot as a first one, which let it check
  exactly when a unanimous fallback is skipped (440 times). All agreed.
- The 22 given cases, README.md's sample output, and that one question's votes don't affect the next.
- Odd text: colons and `#` in tags, keywords as names, other scripts, emoji, invisible names, CR LF,
  a byte-order mark and bad UTF-8. Ticks, seeds and thresholds at and past their limits.
- The example file cut at every byte, given twice over, and read through a link and a pipe. The
  report as input, and a full disk. Nothing panicked.
- Ten chapters with up to 256 slices each, at 99% loss. 1,000 questions, or 1,000 further ballots,
  take under a second.

### For the owner to decide
1. **A fallback that everyone backs can still be skipped, and not only on rare seeds.** This is
   NOTES.md's open question. With its example and just `--crash coast@5`, the program prints "No
   ballot on y", and the question has no result. So do 188 of the seeds from 1 to 1,000. That keeps
   an earlier ticket's rule that no two proposals are accepted. SPEC.md only forbids confirming two.
2. **Such a skip doesn't give its real reason, and can name the wrong proposal for it.** With
   `--loss 50 --seed 938 --crash c@2` and this file, z is skipped because a accepted y. But the line
   says that the chapters "can't rule out that quorum {b, c} voted for x", a doubt that wouldn't
   have stopped z. NOTES.md has this as a rule, since the ticket allows no new words.

       chapter a: b | c
       chapter b: a | c
       chapter c: a | b
       question Q
       proposal x: b
       proposal y: a c
       proposal z:
       fallback z: a b c

3. **A space against no space makes a different name.** NOTES.md says that names can't differ "only
   in spacing", but that covers only the kind and number of spaces between words. `Which surface?`
   and `Which surface ?` are two questions, and can confirm opposite answers. `surface=sett` and
   `surface = sett` are rivals, and can split a vote. It isn't listed as a bug, since `ref=A1`
   against `ref=A 1` is a fair thing to vote on. If it's wanted, NOTES.md should say so.
4. **A file that's cut short after a whole name or line can still be valid.** The voters that were
   cut off then abstain, with no warning. The format has no mark for its end.
