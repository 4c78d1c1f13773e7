# Reviews

## 2027-01-08, of f9656cd
One bug was found. Below, used.txt and february.txt are January's and February's six sums, as the
README's "Make a second month's page" first makes them, before one is added to the other.

### Bug: a second `--used` or `--sums` silently cancels the first

    wordsums lists/winter.txt --used used.txt --used february.txt --part sums -f text

- **Right answer:** a page with no sum from either file, or else exit 2 for a wrong option. The README
  says that `--used` keeps the sums in its file off the page, and so does rule 12 in NOTES.md. The
  ticket speaks of one file, but the README's steps leave the editor with two.
- **What it did:** it printed all six of January's sums again, from ICE + SKI = SKIS on, and exited
  with 0. The summary ends with ", 6 already used", which looks as if it had worked.
- **The first file can be lost too.** With `--out used.txt` added, it should refuse (rule 14). It saved
  the page over used.txt, and exited with 0.
- **Picks are dropped in the same way.** `--sums used.txt --sums february.txt` should give all twelve
  sums, or no page (rule 9). It gave February's six, and exited with 0.

### For the owner to decide
The program does these as README.md or NOTES.md describes, but each could hurt.
1. **A Turkish sum that's typed in small letters isn't seen as used.** Take the list `BERE KIŞ SICAK`, in
   capitals as the README advises, and the used line `bere + kış = sıcak`. That very sum is printed,
   with "0 already used". As a pick, the same line is refused with a message. Pasted lines work.
2. **The README's `cat … >> used.txt` can hide a sum in a comment.** If a typed file ends with
   `# January` and no line end, the first sum that's added joins that comment. ICE + SKI = SKIS was then
   printed again, with no warning.
3. **A file that's read through a pipe can be saved over.** `--used <(cat used.txt february.txt) --out
   used.txt` replaces used.txt with the page, and `cat list | wordsums --out list` replaces the list.
   Both exit with 0. NOTES.md names this gap for the list alone, and rule 14 has no exception.
4. **`>> used.txt` adds the whole page to the used file,** and exits with 0. The next run refuses that
   file, for 109 bad lines. `--out /dev/stdout >> used.txt` is caught.
5. **Long lists are slow, with no sign of progress.** 250 English words took 14 seconds, and 500 took two
   minutes. Of over 100 picks of ten different English words, the slowest took 22 seconds.

### What else was tried, and was right
- About 2,000 random lists with two to four addends, against a separate solver. Each one that had
  sums was run again with some of them used, under a random `--count` and `--grade`. The used sums were
  repeated, reordered, and written with mixed case, numbers, remarks, comments and line ends.
- Every printed line of about 18,000 keys, the 586 winter ones among them, by a separate checker.
- About 2,500 letters beyond ASCII, printed in a sum and pasted back as used. All were recognized.
- The README's months, February's page made again from picks, and the SVG in a browser. A title of
  only Ш, Щ and Ю loses its ends, as the README says, and ordinary Russian ones fit.
- A used file that's missing, a folder, linked, replaced during a run, piped from the program itself,
  or made of 200,000 bad lines. A full or closed output. A used file that's cut short is refused, unless
  what's left is still a sum, such as `ice + ski = ski`.
