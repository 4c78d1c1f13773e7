// How much of the page is made. A part never changes which sums there are, or their numbers.
pub type Part = all | sums | key | answers
