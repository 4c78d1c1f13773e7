# Notes

## Rules that must always hold
1. Every sum on the page has exactly one solution, in which different letters are different digits and no word begins with zero.
2. Every word on the page is a word from my list, spelled as I spelled it.
3. A puzzle graded easy needs no trial and error, and one that needs less trial is never ranked after one that needs more.
4. Each line of the key follows from the lines before it, and the key ends at the solution.
5. No good sum is overlooked. If the program says that my list yields nothing, that's true, and it makes no page.
