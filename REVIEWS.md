# Reviews

## 2027-01-08, of f9656cd
One bug was found. Below, used.txt and february.txt are January's and February's six sums, as the
README's "Make a second month's page" first makes them, before one is added to the other.

### Bug: a second `--used` or `--sums` silently cancels the first

    wordsums lists/winter.txt --used used.txt --used february.txt --part sums -f text

- **Right answer:** a page with no sum from either file, or else exit 2 for a wrong option. The README
  says that `--used` keeps the sums in its file off the page, and so does rule 12 in NOTES.md. The
  ticket speaks of one file, but the README's steps leave the editor with two.
- **What it did:** it printed all six of January's sums again, from ICE + SKI = SKIS on, and exited
  with 0. The summary ends with ", 6 already used", which looks as if it had worked.
- **The first file can be lost too.** With `--out used.txt` added, it should refuse (rule 14). It saved
  the page over used.txt, and exited with 0.
- **Picks are dropped in the same way.** `--sums used.txt --sums february.txt` should give all twelve
  sums, or no page (rule 9). It gave February's six, and exited with 0.

### For the owner to decide
The program does these as README.md or NOTES.md describes, but each could hurt.
1. **A Turkish sum that's typed in small letters isn't seen as used.** Take the list `BERE KIŞ SICAK`, in
   capitals as the README advises, and the used line `bere + kış = sıcak`. That very sum is printed,
   with "0 already used". As a pick, the same line is refused with a message. Pasted lines work.
2. **The README's `cat … >> used.txt` can hide a sum in a comment.** If a typed file ends with
   `# January` and no line end, the first sum that's added joins that comment. ICE + SKI = SKIS was then
   printed again, with no warning.
3. **A file that's read through a pipe can be saved over.** `--used <(cat used.txt february.txt) --out
   used.txt` replaces used.txt with the page, and `cat list | wordsums --out list` replaces the list.
   Both exit with 0. NOTES.md names this gap for the list alone, and rule 14 has no exception.
4. **`>> used.txt` adds the whole page to the used file,** and exits with 0. The next run refuses that
   file, for 109 bad lines. `--out /dev/stdout >> used.txt` is caught.
5. **Long lists are slow, with no sign of progress.** 250 English words took 14 seconds, and 500 took two
   minutes. Of over 100 picks of ten different English words, the slowest took 22 seconds.

### What else was tried, and was right
- About 2,000 random lists with two to four addends, against a separate solver. Each one that had
  sums was run again with some of them used, under a random `--count` and `--grade`. The used sums were
  repeated, reordered, and written with mixed case, numbers, remarks, comments and line ends.
- Every printed line of about 18,000 keys, the 586 winter ones among them, by a separate checker.
- About 2,500 letters beyond ASCII, printed in a sum and pasted back as used. All were recognized.
- The README's months, February's page made again from picks, and the SVG in a browser. A title of
  only Ш, Щ and Ю loses its ends, as the README says, and ordinary Russian ones fit.
- A used file that's missing, a folder, linked, replaced during a run, piped from the program itself,
  or made of 200,000 bad lines. A full or closed output. A used file that's cut short is refused, unless
  what's left is still a sum, such as `ice + ski = ski`.

## 2027-01-08, a second review, of 1f88798
One new bug was found. The code hasn't changed since the review above, so its bug is still there.

### Bug: two letters that a reader takes for one can stand for different digits
Romanian's Ț has two encodings, U+021A with a comma and U+0162 with a cedilla, and so has Ș. Both are
in everyday use, so a list that's partly typed and partly pasted can mix them. Here, the first word has
the comma and the second has the cedilla:

    echo 'rață ţară' | wordsums

- **Right answer:** no page with both forms in one sum, or at least a warning. Rule 1 in NOTES.md says
  that different letters look different, and the page promises that every sum has one solution.
- **What it did:** it printed ŢARĂ + ŢARĂ = RAȚĂ and RAȚĂ + RAȚĂ = ŢARĂ as easy, and exited with 0.
  The first one's key has Ţ = 3 and Ț = 4. In Chromium they differ only in the shape of a tiny tail.
  A Romanian reads them as one letter, and then neither sum can be solved: with one form throughout,
  the program itself says that each "has no solution". `şase șosea` goes the same way.
- **Japanese needs no mixed encodings.** With `--addends 3`, the list `へや ヘア ヘアー` gives
  へや + ヘア + ヘア = ヘアー, in which hiragana へ is 9 and katakana ヘ is 1. Likewise, `人力 力 カカオ` gives
  a sum with both the kanji 力 and the katakana カ. These were seen as text only, for want of a font.

The README says that its table of look-alikes is short, but rule 1 makes no exception.

### For the owner to decide
The program does these as README.md or NOTES.md describes, but each could hurt.
1. **A used Romanian sum is printed again if it's typed with the other Ț.** With the list `ţară faţă`
   (cedillas) and the used line `țară + țară = față` (commas), that very sum is printed, with
   "0 already used". It's like the Turkish case above, but typing in capitals doesn't help.
2. **12 of the 355 hard winter sums have a medium key,** by the program's own rules of reasoning.
   POLAR + STAR = STARS is "hard, 7 trials", but three will do: try c₂, and in each case try P as 3 or 7.
   So `echo polar star stars | wordsums --grade medium` says that the list yields no medium puzzle.
3. **A sum's count of trials can depend on the order of its addends,** and so on the list's order.
   `north + ember + trees = frost` takes 22, and `trees + ember + north = frost` takes 23. That could
   renumber picks that are retyped for next month's answers. It's rare: reversing the lists changed the
   count for 8 of about 115,000 sums, and the grade for none.
4. **A page that's longer than a sheet is cut wherever the sheet ends.** Printed from Chromium on Letter
   paper, the winter list with `--count 15 --part sums` has its last three cards split between two
   sheets, through their first word. The default page takes four sheets.
5. **`--addends 4` on the winter list takes nearly three minutes,** even for six easy sums.

### What else was tried, and was right
- About 11,000 picks built from known answers, with two to ten addends of up to 20 letters. None
  panicked or was said to have no solution. Twelve, of nine or ten addends, were stopped after 20 seconds.
- Every line of about 2,600 of their keys, 1,800 of them with five to ten addends, by a separate checker.
- All 586 winter sums, by a separate solver written from the rules in NOTES.md. It needs no trial for
  just the 51 easy ones.
- About 200 English lists, forwards and backwards, which gave the same sums. One core and four gave the
  same page.
- 107 SVG pages measured in Chromium, with Russian, Greek, German and Finnish lists, the widest letters,
  long words and nested trials. No text ran off the page or into the next.
- `-`, empty and roundabout paths, an empty title, the largest `--count`, a closed or full standard
  error, and six runs saving to one file at once. A save that fails partway keeps the old page.
