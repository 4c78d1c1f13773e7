# Notes

## Open questions
- What should happen if standard error goes into a file that the run reads, as with `>> used.txt 2>&1` or `2>> used.txt`? The ticket asks for a message, but that would change the file. For now rule 14 wins: the program exits with 2, makes no page and says nothing.

## Rules that must always hold
1. Every sum on the page has exactly one solution, in which different letters are different digits and no word begins with zero. No sum on the page has two letters that look the same. That goes by the table in README.md, and no table can be complete.
2. Every word on the page is a word from my list, spelled as I spelled it.
3. A puzzle graded easy needs no trial and error, and one that needs less trial is never put after one that needs more.
4. Each line of the key follows from the lines before it, and the key ends at the solution.
5. No good sum is overlooked. If the program says that my list yields nothing, that's true, and it makes no page.
6. A page is never empty, has no sum twice, and shows no grade but the one that I asked for.
7. Nothing that I write in a comment changes the page.
8. No line of the key, and no answer, is cut off at the edge of the page.
9. When I pick, the page has every sum that I picked and no other, or else there's no page and I'm told why.
10. The same list, picks, used sums and options give the same sums under the same numbers in every part.
11. The `sums` part gives away no answer, even in the SVG's source.
12. A sum that's in any of my files of used sums is never on the page, even if I pick it.
13. A sum that's in none of them is never passed over as used. In this rule and the last, and only there, letters that look the same count as one, and so do I, i, İ and ı.
14. The program never changes a file that it reads directly: my list, my picks or a file of used sums. It can't know which file a pipe came from, so that one isn't protected.

## Other rules
- Reasoning is working through one column, or two nearby ones in which two letters cancel, with at most three letters still unknown. So is crossing off digits that one or two letters have used up, and placing a digit that only one of ten letters can take. Anything more is a trial. That makes SEND + MORE = MONEY easy.
- A page mixes the grades, unless I ask for one with `--grade`.
- A word may be added more than once, as in FORTY + TEN + TEN = SIXTY.
- Words written from right to left, as Hebrew and Arabic are, are reported and left out.
- Capitals follow no language, so the Turkish "ilkbahar" is shown as ILKBAHAR, and "kış" as KıŞ. A list that's typed in capitals keeps its İ and I.
- Words are shown in capitals, and entries that differ only in case are one word. É and E are different letters. A letter with no usual capital of its own, such as ß or ı, is shown small.
- A word with an accent or a mark that Unicode can't join to its letter is left out.
- The search drops a sum with two letters that look the same, such as a Latin and a Cyrillic C, and doesn't count it as found. Its words can still be in other sums.
- Letters that look the same are pointed out before the search, in the list's order, even if no sum is lost by them. Comments and entries that are left out don't count.
- A phrase such as "new year" is two words.
- Longer addends go on top, and another order of the same addends isn't another sum.
- Every wrong case counts as a trial, even inside another trial, but the last case left doesn't. The solver looks one guess ahead to keep the count low, so it isn't always the least possible.
- Among searched sums with equal trials, those of different words come first, and then those with fewer steps.
- The grades take turns to fill a searched page. Each offers its best-ranked sums first, but holds back any that shares a word with one that it has already offered.
- If there are fewer unused sums than `--count`, the page has them all. No other grade stands in for the one asked for.
- Used sums are taken out before the grades take turns, so they hold back no sum that shares a word with them.
- If the list yields sums of the grade asked for, but all are used, the program says that, and not that it yields none. It exits with 1, and makes no page.
- The page is as wide as A4, and each part is as long as it needs. A long title stays on one line, and is made smaller to fit.
- A long answer goes on to further rows, and is made smaller only if one of its words nearly fills a row.
- A count of the sums tried and found, or of the different sums picked, goes to standard error.
- A list or a file of picks that isn't UTF-8 is refused whole, even if its only such character is in a comment.
- A picked line with an entry that isn't all letters, such as `mon-ey` or `1085`, "isn't a sum". A word that's left out of the list for another reason "isn't in the list". Of several missing words, the first one typed is named.
- A picked line may have one remark, whose brackets have to pair up. So two pasted sums on one line aren't a sum.
- A comment is taken off a picked line before its remark is, so `(see #3)` leaves an open bracket, and the line isn't a sum. A comma just before the # goes with the comment.
- "Line N" counts blank lines and comments too. A bad sum that's picked twice is reported twice.
- If my list has two spellings of a word that look the same, one used line passes over the sum in both, and each is counted. Picking both gives two sums.
- A line of a file of used sums is a sum just when it would be one as a pick. So a page's title, a line of its answers and a sum of eleven addends aren't sums.
- The files of used sums are read first, in the order given. If one is refused, nothing is said of the list or the picks. The bad lines of all of them are reported, unless one can't be read or would be overwritten, which ends the run there.
- Apart from `--used` and `--sums`, an option that's repeated has its last value.
- With `--sums`, the summary has no count of used sums.
