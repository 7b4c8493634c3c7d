# Reviews

## 2027-01-06, of f8e6351

I found no wrong answer and no panic. I found two kinds of model that take minutes where seconds would do, and that README.md doesn't warn of. Times are from an optimized build, on a machine that takes about 1.5 to 2 times as long as README.md says on its own models. A switch is a parameter with the values 0 and 1, where 1 is on. The strength is 2 unless it's given.

### Bugs

**1. One count and a few unrelated exclusions take exponential time.**
- Input: 44 switches, p0 to p43. One count says that exactly 22 are on. 22 exclusions each say that two neighbors aren't both on: `[p0=1, p1=1]`, `[p2=1, p3=1]` and so on.
- Right answer: about a dozen rows and 44 impossible pairs (each two neighbors both on, or both off), within seconds. README.md warns of tangled exclusions and of counts on the same parameters, but here there's one count, and no two exclusions share a parameter. The same legal rows, written as 22 counts of "exactly one of these two", take 1 ms.
- What it did: 12 rows and 44 impossible pairs, after 281 s. The same shape takes 0.7 s with 30 switches, and about 40 s with 40.

**2. A single "at most" count with a small limit takes minutes, with no other rule or exclusion.**
- Input: 60 switches with at most 3 on, at strength 3. Or 400 switches with at most 2 on, or 500 with at most 3 on, at strength 2.
- Right answer: in the first two, just one row for each three, or two, switches that are on, which is 34,220 and 79,800 rows. That needs no backtracking, so it should take seconds, as 1,160,701 rows do in bench/main.stet. README.md says that one count is quick, and that it's rules that overlap that may be slow.
- What it did: 34,220 rows after 63 to 86 s, 79,800 rows after 302 s, and 62,251 rows after 364 s. At most 2 of 100, 200 and 400 take 0.7, 13 and 302 s, so twice the switches take about 20 times as long, for 8 times the cells. This matters less than the first, since few people can run that many rows.

### For the owner to decide

README.md says that counts that overlap may be slow, and that nothing limits the time. Small, natural models run into that, and the caller gets no sign of whether to wait. Should these be quick, or should `generate` be able to give up?
- 20 parameters of (none, low, high), with exactly 10 low and exactly 10 high: 203 s for 10 rows. With 16 parameters and 8 of each it's 8 s.
- 60 switches, and two more named hot and big. A hot row has at most 5 of the 60 on, and a big one at least 6: 260 s for 23 rows and one impossible pair.
- 40 switches in sets of five, with at least one on in each set and at most 8 on in all: 23 s. With 60 switches and at most 12, I stopped it after 40 s.

### What I tried
- 20,000 random models of up to 9 parameters, with exclusions, needs, counts and required rows, at every strength, against a brute force of my own. Legality, coverage, the report and its order, required rows, spare rows and refusals all agreed.
- 10,000 of those against the code from before spare rows were left out (34af87e), with the spare rows struck out separately. All agreed, and 544 of them lost a row. No model in bench/main.stet takes twice as long as it did then.
- Odd values: empty names and labels, labels with `=`, commas, a newline or a NUL, lists that might print alike, records and durations. All came back as they were given. Since a value is known by how it prints, 0.0 beside -0.0 is refused as a repeat, and the Set {2, 1} isn't taken for {1, 2}. Neither is silent.
- Large models: a parameter of 50,000 values, 50,000 parameters at strength 1, every combination of 18 switches, 14 parameters that all have to differ, 16 that have to ascend, and one count with random exclusions or needs. The slowest of those took 9 s.

## 2027-01-06, of 9c5c2ee

The code is the same as in the review above, so its two bugs are still open. I found no wrong answer and no panic, and three more kinds of model that take minutes where seconds would do. Times are for `generate` in an optimized build, with up to four runs at once on four cores. The parameters are p0, p1 and so on, their values count up from 0, and the strength is 2 unless it's given.

### Bugs

**1. A short chain of "at least the one before" needs takes exponential time.**
- Input: 20 parameters of 10 values, such as the steps of a temperature ramp. For each i from 0 to 18 and each value v, `[p(i)=v]` needs `[p(i+1)=v, …, p(i+1)=9]`. That's 190 needs, and nothing else.
- Right answer: 567 rows and 8,550 impossible pairs (the 45 falling pairs of each two parameters), in about a second. The same legal rows, written as 855 exclusions, take 0.7 s. README.md warns of tangled needs, but this is one plain chain, and it says that its own chain of 200 takes about as long either way.
- What it did: those numbers of rows and pairs, after 318 s. With 12, 14 and 16 parameters it takes 1.2, 5 and 21 s, so each one doubles the time. 12 parameters of 20 values take 144 s, and 4 s as exclusions.

**2. Eight parameters that have to match take minutes.**
- Input: 8 parameters of 100 values, such as components that have to come from the same release. For each i from 1 to 7 and each value v, `[p(i)=v]` needs `[p(i-1)=v]`.
- Right answer: the 100 legal rows and 277,200 impossible pairs, within seconds, since any one value forces the whole row. If each parameter has those needs on every earlier one, which rules out nothing more, it takes 0.5 s. For forced values, README.md only says to expect minutes at 1,000 features.
- What it did: those numbers of rows and pairs, after 208 s. 10 parameters of 50 values take 34 s, and 20 of 30 take 45 s. Unlike the first bug, it's slow as exclusions too: 5 of 100 take 16 s as needs, and 25 s as exclusions.

**3. "Exactly one of these" takes minutes, even at strength 1.**
- Input: 2,000 switches, and one count that says that exactly one is on, at strength 1.
- Right answer: one row for each switch, within seconds. That's 4 million cells, about as many as the table that README.md times at 6 s.
- What it did: 2,000 rows after 122 s. 1,000 switches take 17 s. This may be the earlier review's second bug, with far fewer rows. It matters least, since one parameter of 2,000 values says the same.

### For the owner to decide

README.md's warning about tangled needs may be meant to cover these, but they're ordinary models of versions that have to be close. I stopped each after 150 s. Should they be quick?
- 24 parameters of 20 values, where each value needs the next parameter to be within 1 of it. With 10 values it takes 0.2 s.
- 31 parameters of 20 values in a binary tree, where each value needs the parent to be within 1 of it. With 10 values it takes 7 s.

### What I tried
- The package as a user gets it, by `stet add` in a new project. README.md's example builds and prints what it says, and the demo runs.
- 2,000 random models of up to 14 parameters and 25 values, at strengths 1 to 3, with whole, partial, empty and repeated required rows, and no exclusions or rules. Each table matched, cell for cell, a generator that I wrote for NOTES.md's rules on turns, ties, unneeded cells and spare rows.
- The same models with a need and a count that rule out nothing: no table changed. Then with a random exclusion, need and count, and the table's own rows given back as required: each gave the same table and report.
- Values that are optional, decimal, variants with contents, NaN, infinity, and 0.1 + 0.2 beside 0.3. A copy of a model can be changed without changing the original, and eight tasks that shared a model got the same table.
- The largest and smallest Int as a strength, a least and a most, and a model with no parameters. Each was refused or accepted as README.md says.
- 50,000 required rows, a million rows with one need, 16 switches at strength 15, 20 presets that each fix 100 options, three levels of 10, 200 and 2,000 values, and a parameter that says how many of 20 switches are on. The slowest took 8 s.
- 50,000 parameters of one value each, at strength 50,000, was killed, probably for lack of memory. I don't count it, since no user would have that model. 3,000 take 0.15 s.
