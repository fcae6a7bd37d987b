# Reviews
Since these reviews, the slow round of answers and findings 2, 11 and 13 have been fixed, and the owner
has let 4 stand.

## 2027-01-07, at 13dce0a
One bug was found, and it's about speed. No plan broke a rule, and no figure was wrong.

### What was tried
- Some 120,000 random maps of 5 to 50 parcels, for four rounds each, against a model written for this
  review. They had refusals, agreed exchanges on other dates or made up by hand, periods, circles of up
  to 6 and `--round`. It checked each exchange's rules, waits, block counts and rents, and on maps of
  up to 24 parcels that no fair swap is left.
- Odd names through the sheet and back, odd numbers and dates, the edges of the options, and the
  largest area, soil and rate together.
- Files that are empty, doubled, cut short, linked, in each other's place, or with other line endings
  and encodings, and the program piped into itself.
- Times for some 20 districts of 2,000 to 40,000 parcels, with none, part or all of the plan agreed.

### Bug: a round of answers takes minutes where the first plan took seconds
Save this as district.py. It prints a square district of scattered fields, whose leases end in
different months.

```python
import random, sys
side, tenants = map(int, sys.argv[1:])
r, seen = random.Random(1), set()
print("parcel,tenant,hectares,soil,borders,road,lease_end,fixed,farmyard")
for y in range(side):
    for x in range(side):
        t = r.randrange(tenants)
        yard = t not in seen and r.random() < tenants / side**2 * 3
        if yard: seen.add(t)
        end = f"{r.randint(2027, 2036)}-{r.randint(1, 12):02}-28"
        near = ";".join(f"{a}/{b}" for a, b in [(x - 1, y), (x, y - 1)] if min(a, b) >= 0)
        print(f"{x}/{y},T{t},{r.randint(50, 600) / 100},{r.randint(30, 80)},{near},yes,{end},,{'yes' * yard}")
```

Make a plan, agree to all of it, and plan again:

    terms="--tolerance 5 --rate 7.25 --from 2027-01-07"
    python3 district.py 45 5 > parcels.csv
    time tmp/main parcels.csv $terms --sheet > first.csv
    sed 's/,$/,agreed/' first.csv > answers.csv
    time tmp/main parcels.csv $terms --answers answers.csv --sheet > second.csv

**The right answer** is a plan in some 15 seconds at most. README.md says that a round with agreed
exchanges takes "some two to five times as long as one without", and agreeing to a plan is the usual
way to end the rounds. Its warning about tenants with thousands of parcels doesn't apply, since these
have 200 to 500.

**The program** took up to 33 times as long, in processor time:

| Arguments | Parcels | Tenants | First plan | All agreed | Times as long |
|-|-|-|-|-|-|
| `45 5` | 2,025 | 5 | 2.9 s | 96 s | 33 |
| `70 10` | 4,900 | 10 | 5.3 s | 126 s | 24 |
| `100 50` | 10,000 | 50 | 9.1 s | 88 s | 10 |
| `45 10` | 2,025 | 10 | 1.9 s | 18 s | 9 |
| `45 50` | 2,025 | 50 | 0.9 s | 2.2 s | 2.5, as promised |

### For the owner to decide
Each of these was seen. None is counted as a bug, but each could hurt a user, with no warning unless
one is mentioned. The rows go under the usual headings, with the terms above.

1. **An exchange may be put in 2099 when as good a one could happen this year.** Lease dates play no
   part in the choice. Here b is swapped for c on 2099-10-01. Swapping it for e on 2027-10-01 saves as
   many blocks, and is found only with `--until`.

       a,Ann,1,50,b,yes,,,yes
       b,Bo,2,50,c;e,yes,2027-09-30,,
       c,Ann,2,50,d,yes,2099-09-30,,
       d,Bo,1,50,e,yes,,,yes
       e,Ann,2,50,,yes,2027-09-30,,

2. **A second `--answers` silently replaces the first.** An agent might keep a sheet for each tenant.
   On examples/village.csv, with a first sheet that refuses c2 for Conrad and a second with no answers,
   Conrad is given c2.
3. **Rounding adds up.** A tenant's total can be several times AMOUNT from the unrounded one. On
   `district.py 45 50` with `--round 50`, T12 pays +1000.00 in place of +1231.56, and 23 of the 50
   tenants are out by 50.00 or more. That follows from the ticket.
4. **Equal adjustments can be rounded apart.** With `--round 5`, a circle's +12.00, +12.00 and -24.00
   are printed as +15.00, +10.00 and -25.00, and the report doesn't tell the first tenant why. This is
   the open question in NOTES.md.
5. **A field across the road counts as the furthest of all,** unless a border is listed across it. So
   a tenant who saves no block can be made to give it up for one that's really further away. In a
   trial, Ann gave the field opposite her farmyard for one four borders off, and her distance was shown
   as `? -> 2.7`. Only NOTES.md tells the agent about such roads.
6. **Tenants with no farmyard may be told to swap nearly their whole farms.** How much land moves plays
   no part in the choice. Two farms of 50 ha, each with two stray hectares beside the other, swap the
   50 ha and keep the strays. On a larger map, one exchange moved 39,902 of 40,000 parcels.
7. **Fields without access keep most tenants out.** With 30% of 2,025 parcels off the road, 58 of 64
   tenants took no part, and there were 14 exchanges, against 346 with 2%. The report names them.
   Would it be enough that an exchange cuts off no field that had access?
8. **A misspelled tenant is planned as another farm.** With `Alberts` for `Albers` in one row of the
   village, the plan is for four tenants. README.md says so.
9. **A file that's cut just after its last comma is accepted.** If the lost word was the `yes` of
   `farmyard`, and the row has a lease's end, the farmyard can be exchanged.
10. **The sheet is unsafe with names from a stranger.** A name such as `=1+1` is written as it is, and
    spreadsheets take that for a formula.

## 2027-01-07, at 742c058
This looked where the review above didn't. The code hasn't changed, so that one's bug still stands.
One more was found, a milder one that's also about speed. No plan broke a rule, and nothing panicked.

### What was tried
- 30,000 random maps of 6 to 26 parcels, shaped as trees, chains, hubs and tangles, against a new
  model of the rules on blocks, access, value and distance. They had tolerances from 0 to 100, soil
  rated 0, and tenants with no farmyard or several. Some 20,000 were planned again around made-up
  agreed swaps. Each first plan was searched for any swap or circle of three single parcels left over.
- Times for some 80 runs on 2,000 to 40,000 parcels: farms in several large blocks, strips along a
  headland, very unequal farms, 2,900 tenants, tolerances of 0 and 100, and `--circle 1000000`.
  README.md's figures for memory and for `--circle 50` were about right.
- Six rounds of refusing every move, up to 9,572 refusals. All were kept, and no round was slower.
- Sheets as an agent might edit them: sorted, with a row deleted, with two exchanges merged, with a
  column of notes, and with each exchange in turn left out.
- Right-to-left and invisible names, the years 0000 and 9999, a full disk and a closed output.

### Bug: farms that each have a few dozen large blocks take minutes
Save this as blocks.py. It deals out a square district in tiles of adjoining parcels.

```python
import random, sys
side, tenants, wide, high = map(int, sys.argv[1:])
r, farm, seen = random.Random(1), {}, set()
print("parcel,tenant,hectares,soil,borders,road,lease_end,fixed,farmyard")
for y in range(side):
    for x in range(side):
        t = farm.setdefault((x // wide, y // high), r.randrange(tenants))
        yard = t not in seen
        seen.add(t)
        near = ";".join(f"{a}/{b}" for a, b in [(x - 1, y), (x, y - 1)] if min(a, b) >= 0)
        print(f"{x}/{y},T{t},{r.randint(50, 600) / 100},{r.randint(30, 80)},{near},yes,2027-09-30,,{'yes' * yard}")
```

    python3 blocks.py 140 10 7 7 > parcels.csv
    time tmp/main parcels.csv --tolerance 5 --rate 7.25 --from 2027-01-07 > plan.txt

**The right answer** is a plan in about the 20 seconds that as many parcels take in small farms.
README.md gives a minute or two for 40,000 parcels, and says "Large blocks add little to that". Its
warning is for tenants with thousands of scattered parcels, and these have some 30 to 50 blocks each.

**The program** took four to seven times as long, in processor time. That's slower even than the case
that README.md warns of. "Scattered" is the same tenants with tiles of `1 1`, and "small farms" is
those tiles among 250, 500 or 1,000 tenants.

| Arguments | Parcels | Blocks | Exchanges | Time | Scattered | Small farms |
|-|-|-|-|-|-|-|
| `200 10 10 10` | 40,000 | 338 | 116 | 388 s | 155 s | 74 s |
| `140 10 7 7` | 19,600 | 327 | 104 | 110 s | 42 s | 20 s |
| `100 5 5 5` | 10,000 | 252 | 87 | 53 s | 28 s | 7.5 s |
| `100 10 5 5` | 10,000 | 317 | 104 | 31 s | 18 s | 7.5 s |

With `--circle 2`, the first took 7 s, and ended with fewer blocks: 94 against 103. These farms have
3,000 hectares or more, so few agents will meet this.

### For the owner to decide
Each of these was seen, and none is counted as a bug. The terms and district.py are those above, and
the numbers go on from that list.

11. **A refusal that's written the wrong way round does nothing, with no warning.** On the village,
    `,,c2,Conrad,Albers,refused` is accepted, and Conrad is given c2. The next sheet has
    `,,c2,Albers,Albers,refused`. Should it be a mistake to refuse a parcel for its own tenant?
12. **One parcel can be listed under two tenants, if its names differ invisibly.** Add
    `c2,Brandt,4.4,50,c3,yes,2027-09-30,,` to the village, with a zero-width space after `c2`. Brandt
    then gives c2 for Conrad's a3, while Albers keeps c2. An ö that's typed in two ways does the same.
    Parcels' names are meant to match exactly, but on paper this breaks rule 1.
13. **Sorting an agreed sheet can make it fail.** On `district.py 20 15`, all 102 exchanges can be
    agreed. With the rows sorted by `from`, as for a round of visits, 24 "can't be kept", for reasons
    such as the tolerance. README.md says that a day's order is that of the rows, but the messages
    don't, and the exchanges' numbers still give an order that works.
14. **The report doesn't say which exchange relies on which.** In that plan, leaving out one exchange
    and agreeing to the rest gave no plan in 78 cases of 102, with up to 24 that couldn't be kept. The
    agent learns which only after the tenants have agreed.
15. **A row that's lost from the sheet changes what was agreed.** Here Ann is to give c and d for b,
    which is worth the same. If all agree and c's row is deleted, the rest is printed as `(agreed)`,
    and Ann pays +362.50 a year.

        a,Ann,50,50,b,yes,,,yes
        b,Bo,2,50,c,yes,2027-09-30,,
        c,Ann,1,50,d,yes,2027-09-30,,
        d,Ann,1,50,e,yes,2027-09-30,,
        e,Bo,50,50,,yes,,,yes

    A refusal can be lost too. If two rows of a sheet that's typed by hand end with a ditto mark `"`
    in a column of notes, CSV reads the second row as part of the first one's note.
16. **Nothing limits the hectares that a tenant loses.** With both fields rated 0, as an agent might
    write for unrated pasture, Ann gave 40 ha for 0.1 ha. Her farm went from 41 ha to 1.1 ha, with
    0.00% for the change in value and 0.00 for the rent.
17. **A fair circle can be missed even on a tiny map.** Here "No exchange was found". Yet b to Ann, e
    to Bo and g to Cy saves Ann a block, and is accepted if it's given as agreed. A circle of three
    was left on 42 of the 30,000 maps. README.md says that a better plan may exist.

        a,Ann,1,50,b,yes,,,yes
        b,Bo,1,50,c,yes,2027-09-30,,
        c,Di,1,50,d;e;f,yes,,yes,
        d,Bo,1,50,,yes,,,yes
        e,Cy,1,50,,yes,2027-09-30,,
        f,Di,1,50,g,yes,,,yes
        g,Ann,1,50,,yes,2027-09-30,,

18. **Looser terms can leave more blocks.** `--circle 2` left fewer than the usual 4 on 831 of those
    maps. On `district.py 20 15`, a tolerance of 10 leaves 84 blocks, and one of 5 leaves 78.
