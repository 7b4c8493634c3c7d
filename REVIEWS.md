# Reviews

## 2027-01-06, of f8e6351

I found no wrong answer and no panic. I found two kinds of model that take minutes where seconds would do, and that README.md doesn't warn of. Times are from an optimized build, on a machine that takes about 1.5 to 2 times as long as README.md says on its own models. A switch is a parameter with the values 0 and 1, where 1 is on. The strength is 2 unless it's given.

### Bugs

**1. One count and a few unrelated exclusions take exponential time.**
- Input: 44 switches, p0 to p43. One count says that exactly 22 are on. 22 exclusions each say that two neighbors aren't both on: `[p0=1, p1=1]`, `[p2=1, p3=1]` and so on.
- Right answer: about a dozen rows and 44 impossible pairs (each two neighbors both on, or both off), within seconds. README.md warns of tangled exclusions and of counts on the same parameters, but here there's one count, and no two exclusions share a parameter. The same legal rows, written as 22 counts of "exactly one of these two", take 1 ms.
- What it did: 12 rows and 44 impossible pairs, after 281 s. The same shape takes 0.7 s with 30 switches, and about 40 s with 40.

**2. A single "at most" count with a small limit takes minutes, with no other rule or exclusion.**
- Input: 60 switches with at most 3 on, at strength 3. Or 400 switches with at most 2 on, or 500 with at most 3 on, at strength 2.
- Right answer: in the first two, just one row for each three, or two, switches that are on, which is 34,220 and 79,800 rows. That needs no backtracking, so it should take seconds, as 1,160,701 rows do in bench/main.stet. README.md says that one count is quick, and that it's rules that overlap that may be slow.
- What it did: 34,220 rows after 63 to 86 s, 79,800 rows after 302 s, and 62,251 rows after 364 s. At most 2 of 100, 200 and 400 take 0.7, 13 and 302 s, so twice the switches take about 20 times as long, for 8 times the cells. This matters less than the first, since few people can run that many rows.

### For the owner to decide

README.md says that counts that overlap may be slow, and that nothing limits the time. Small, natural models run into that, and the caller gets no sign of whether to wait. Should these be quick, or should `generate` be able to give up?
- 20 parameters of (none, low, high), with exactly 10 low and exactly 10 high: 203 s for 10 rows. With 16 parameters and 8 of each it's 8 s.
- 60 switches, and two more named hot and big. A hot row has at most 5 of the 60 on, and a big one at least 6: 260 s for 23 rows and one impossible pair.
- 40 switches in sets of five, with at least one on in each set and at most 8 on in all: 23 s. With 60 switches and at most 12, I stopped it after 40 s.

### What I tried
- 20,000 random models of up to 9 parameters, with exclusions, needs, counts and required rows, at every strength, against a brute force of my own. Legality, coverage, the report and its order, required rows, spare rows and refusals all agreed.
- 10,000 of those against the code from before spare rows were left out (34af87e), with the spare rows struck out separately. All agreed, and 544 of them lost a row. No model in bench/main.stet takes twice as long as it did then.
- Odd values: empty names and labels, labels with `=`, commas, a newline or a NUL, lists that might print alike, records and durations. All came back as they were given. Since a value is known by how it prints, 0.0 beside -0.0 is refused as a repeat, and the Set {2, 1} isn't taken for {1, 2}. Neither is silent.
- Large models: a parameter of 50,000 values, 50,000 parameters at strength 1, every combination of 18 switches, 14 parameters that all have to differ, 16 that have to ascend, and one count with random exclusions or needs. The slowest of those took 9 s.
