# Notes

## Rules that must always hold
1. Every sum on the page has exactly one solution, in which different letters are different digits and no word begins with zero. No sum on the page has two letters that look the same, by the table in README.md.
2. Every word on the page is a word from my list, spelled as I spelled it.
3. A puzzle graded easy needs no trial and error, and one that needs less trial is never put after one that needs more.
4. Each line of the key follows from the lines before it, and the key ends at the solution.
5. No good sum is overlooked. If the program says that my list yields nothing, that's true, and it makes no page.
6. A page is never empty, has no sum twice, and shows no grade but the one that I asked for.
7. Nothing that I write in a comment changes the page.
8. No line of the key, and no answer, is cut off at the edge of the page.
9. When I pick, the page has every sum that I picked and no other, or else there's no page and I'm told why.
10. The same list, picks, used sums and options give the same sums under the same numbers in every part.
11. The `sums` part gives away no answer, even in the SVG's source.
12. A sum that's in any of my files of used sums is never on the page, even if I pick it, and no other is passed over as used. In this rule alone, letters that look the same count as one, and so do I, i, İ and ı.
13. The program never changes a file that it reads directly: my list, my picks or a file of used sums. If standard error goes into one, it exits with 2, makes no page and says nothing.

## Other rules

### Words
- Entries that differ only in case are one word, but É and E are different letters. A letter with no usual capital of its own, such as ß, is shown small.
- A word with an accent or a mark that Unicode can't join to its letter is left out.
- Letters that look the same are pointed out before the search, in the list's order, even if no sum is lost by them. Entries that are left out don't count. A sum that's dropped for such letters isn't counted as found, and its words can still be in other sums.

### Reasoning and ranking
- Reasoning is working through one column, or two nearby ones in which two letters cancel, with at most three letters still unknown. So is crossing off digits that one or two letters have used up, and placing a digit that only one of ten letters can take. Anything more is a trial.
- Every wrong case counts as a trial, even inside another trial, but the last case left doesn't. The solver looks one guess ahead to keep the count low.
- Among searched sums with equal trials, those of different words come first, and then those with fewer steps.
- Once the used sums are taken out, the grades take turns to fill a searched page. Each offers its best-ranked sums first, but holds back any that shares a word with one that it has already offered.

### The page
- The page is as wide as A4, and each part is as long as it needs.
- A long answer goes on to further rows, and is made smaller only if one of its words nearly fills a row.

### Picks and used sums
- A line with an entry that isn't all letters, such as `mon-ey` or `1085`, "isn't a sum". A picked word that's left out of the list for another reason "isn't in the list". Of several missing words, the first one typed is named.
- A line may have one remark, whose brackets have to pair up, so two pasted sums on one line aren't a sum. Its comment is taken off first, with any comma just before the #, so `(see #3)` leaves an open bracket, and the line isn't a sum.
- "Line N" counts blank lines and comments too. A bad sum that's picked twice is reported twice.
- If my list has two spellings of a word that look the same, one used line passes over the sum in both, and each is counted. Picking both gives two sums.

### Messages
- With `--sums`, the summary counts only the words and the different sums picked.
- If the list yields sums of the grade asked for, but all are used, the program says that, and not that it yields none.
- The options are checked first. Then the files of used sums are read, in the order given, then the picks, and then the list. Nothing is said of a file after one that's refused, except that a bad line in one file of used sums doesn't keep the next from being checked.
