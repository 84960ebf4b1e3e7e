# Reviews

## 2027-01-07, at 3de07dd (after unanimous fallbacks)

**No bug found.**

### What was tried
- 140,000 random councils of 1 to 10 chapters, with crashes, losses from 0 to 99% and both kinds of
  fallback. A checker written for this review compared each rejection, row, trace step, skip and
  late crash with the rules. It also reran each further ballot as a first one, which let it check
  exactly when a unanimous fallback is skipped (440 times). All agreed.
- The 22 given cases, README.md's sample output, and that one question's votes don't affect the next.
- Odd text: colons and `#` in tags, keywords as names, other scripts, emoji, invisible names, CR LF,
  a byte-order mark and bad UTF-8. Ticks, seeds and thresholds at and past their limits.
- The example file cut at every byte, given twice over, and read through a link and a pipe. The
  report as input, and a full disk. Nothing panicked.
- Ten chapters with up to 256 slices each, at 99% loss. 1,000 questions, or 1,000 further ballots,
  take under a second.

### For the owner to decide
1. **A fallback that everyone backs can still be skipped, and not only on rare seeds.** This is
   NOTES.md's open question. With its example and just `--crash coast@5`, the program prints "No
   ballot on y", and the question has no result. So do 188 of the seeds from 1 to 1,000. That keeps
   an earlier ticket's rule that no two proposals are accepted. SPEC.md only forbids confirming two.
2. **Such a skip doesn't give its real reason, and can name the wrong proposal for it.** With
   `--loss 50 --seed 938 --crash c@2` and this file, z is skipped because a accepted y. But the line
   says that the chapters "can't rule out that quorum {b, c} voted for x", a doubt that wouldn't
   have stopped z. NOTES.md has this as a rule, since the ticket allows no new words.

       chapter a: b | c
       chapter b: a | c
       chapter c: a | b
       question Q
       proposal x: b
       proposal y: a c
       proposal z:
       fallback z: a b c

3. **A space against no space makes a different name.** NOTES.md says that names can't differ "only
   in spacing", but that covers only the kind and number of spaces between words. `Which surface?`
   and `Which surface ?` are two questions, and can confirm opposite answers. `surface=sett` and
   `surface = sett` are rivals, and can split a vote. It isn't listed as a bug, since `ref=A1`
   against `ref=A 1` is a fair thing to vote on. If it's wanted, NOTES.md should say so.
4. **A file that's cut short after a whole name or line can still be valid.** The voters that were
   cut off then abstain, with no warning. The format has no mark for its end.

## 2027-01-07, at 97b0d89 (the same code, looking where the review above didn't)

**One minor bug, in reading the file.** No wrong vote, quorum or rejection was found.

### What was tried
- The tickets' promises that older output stays the same. On 20,000 random councils with crashes,
  files with no unanimous fallback printed the same bytes as a build of 1ad6b70, and files with no
  fallback the same as a build of b5ccea3.
- On those councils, changes that shouldn't matter: reordered slices, voters and options, repeated
  or needless slices, chapters listed after the questions, and leaving out `--trace`. None did.
- The counts of messages in 89,000 ballots. Each count sent was what the trace and NOTES.md imply.
  At each of six losses, the share lost overall was within 0.1 of the percentage asked for.
- 100,000 copies of the example file with a character, word or line or two dropped, added or
  swapped. A reader written for this review agreed on which are valid, and on what they mean.
- Repeated and malformed options, odd paths, UTF-16, a closed output, and wide letters in tables.
- A 10 MB name, 400,000 accents on a letter, and 20,000 thresholds each take under a second. With
  ten chapters at 99% loss, 1,000 fallbacks that are tried unseen take a second, and 10,000 take 9.

### Bug
1. **A form feed or a stray CR is accepted at either end of a line.**

       printf 'chapter a: a\n# note\f\n' > council.txt

   The right answer is "line 2: there's a character that can't be printed" and exit code 2, as
   `# no\fte` gets. NOTES.md says that apart from tabs, a control character "is a mistake, even in a
   comment". The program prints "Trust is sound" and exits with 0. So it does for `\rchapter a: a\n`,
   for `chapter a: a\r\r\n`, and for a line that's only a form feed. I found no way for this to hide
   a line or change a result, so the owner may prefer to allow it.

### For the owner to decide
1. **Adding a question can change the results of those below it.** Give the example council
   `question Q` and `proposal x: alps baltic coast`. With `--crash coast@1`, nothing is confirmed.
   Put an empty `question P` above Q, and 4 of 6 confirm x. Whether x is confirmed changes on 453 of
   the seeds from 1 to 1,000. Both runs obey the rules, but nothing tells a user that a question's
   place in the file chooses its lost messages. NOTES.md says that each "starts afresh".
2. **Some names that look different are refused as repeats.** `name:fa=علیآباد` can't stand against
   the same name with U+200C after `علی`, though that visibly parts the letters, and mappers could
   well vote on the two spellings. The same goes for Sinhala with and without U+200D, the kanji
   U+585A and U+FA10, and the flags of England and Scotland. The program says "is already proposed".
3. **A no-break space gets past two checks.** `north coast` with U+00A0 between the words is taken as
   a chapter's name, which should be one word. A title that's only U+00A0 prints as a blank question.
4. **A comment at the end of a line can silently become part of a name.** `question Q # one` and
   `question Q # two` are two questions, and can confirm opposite answers. README.md does say that a
   comment has a line to itself.
