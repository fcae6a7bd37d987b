# Reviews

## 2027-01-07, at 13dce0a
One bug was found, and it's about speed. No plan broke a rule, and no figure was wrong.

### What was tried
- Some 120,000 random maps of 5 to 50 parcels, for four rounds each, against a model written for this
  review. They had refusals, agreed exchanges on other dates or made up by hand, periods, circles of up
  to 6 and `--round`. It checked each exchange's rules, waits, block counts and rents, and on maps of
  up to 24 parcels that no fair swap is left.
- Odd names through the sheet and back, odd numbers and dates, the edges of the options, and the
  largest area, soil and rate together.
- Files that are empty, doubled, cut short, linked, in each other's place, or with other line endings
  and encodings, and the program piped into itself.
- Times for some 20 districts of 2,000 to 40,000 parcels, with none, part or all of the plan agreed.

### Bug: a round of answers takes minutes where the first plan took seconds
Save this as district.py. It prints a square district of scattered fields, whose leases end in
different months.

```python
import random, sys
side, tenants = map(int, sys.argv[1:])
r, seen = random.Random(1), set()
print("parcel,tenant,hectares,soil,borders,road,lease_end,fixed,farmyard")
for y in range(side):
    for x in range(side):
        t = r.randrange(tenants)
        yard = t not in seen and r.random() < tenants / side**2 * 3
        if yard: seen.add(t)
        end = f"{r.randint(2027, 2036)}-{r.randint(1, 12):02}-28"
        near = ";".join(f"{a}/{b}" for a, b in [(x - 1, y), (x, y - 1)] if min(a, b) >= 0)
        print(f"{x}/{y},T{t},{r.randint(50, 600) / 100},{r.randint(30, 80)},{near},yes,{end},,{'yes' * yard}")
```

Make a plan, agree to all of it, and plan again:

    terms="--tolerance 5 --rate 7.25 --from 2027-01-07"
    python3 district.py 45 5 > parcels.csv
    time tmp/main parcels.csv $terms --sheet > first.csv
    sed 's/,$/,agreed/' first.csv > answers.csv
    time tmp/main parcels.csv $terms --answers answers.csv --sheet > second.csv

**The right answer** is a plan in some 15 seconds at most. README.md says that a round with agreed
exchanges takes "some two to five times as long as one without", and agreeing to a plan is the usual
way to end the rounds. Its warning about tenants with thousands of parcels doesn't apply, since these
have 200 to 500.

**The program** took up to 33 times as long, in processor time:

| Arguments | Parcels | Tenants | First plan | All agreed | Times as long |
|-|-|-|-|-|-|
| `45 5` | 2,025 | 5 | 2.9 s | 96 s | 33 |
| `70 10` | 4,900 | 10 | 5.3 s | 126 s | 24 |
| `100 50` | 10,000 | 50 | 9.1 s | 88 s | 10 |
| `45 10` | 2,025 | 10 | 1.9 s | 18 s | 9 |
| `45 50` | 2,025 | 50 | 0.9 s | 2.2 s | 2.5, as promised |

### For the owner to decide
Each of these was seen. None is counted as a bug, but each could hurt a user, with no warning unless
one is mentioned. The rows go under the usual headings, with the terms above.

1. **An exchange may be put in 2099 when as good a one could happen this year.** Lease dates play no
   part in the choice. Here b is swapped for c on 2099-10-01. Swapping it for e on 2027-10-01 saves as
   many blocks, and is found only with `--until`.

       a,Ann,1,50,b,yes,,,yes
       b,Bo,2,50,c;e,yes,2027-09-30,,
       c,Ann,2,50,d,yes,2099-09-30,,
       d,Bo,1,50,e,yes,,,yes
       e,Ann,2,50,,yes,2027-09-30,,

2. **A second `--answers` silently replaces the first.** An agent might keep a sheet for each tenant.
   On examples/village.csv, with a first sheet that refuses c2 for Conrad and a second with no answers,
   Conrad is given c2.
3. **Rounding adds up.** A tenant's total can be several times AMOUNT from the unrounded one. On
   `district.py 45 50` with `--round 50`, T12 pays +1000.00 in place of +1231.56, and 23 of the 50
   tenants are out by 50.00 or more. That follows from the ticket.
4. **Equal adjustments can be rounded apart.** With `--round 5`, a circle's +12.00, +12.00 and -24.00
   are printed as +15.00, +10.00 and -25.00, and the report doesn't tell the first tenant why. This is
   the open question in NOTES.md.
5. **A field across the road counts as the furthest of all,** unless a border is listed across it. So
   a tenant who saves no block can be made to give it up for one that's really further away. In a
   trial, Ann gave the field opposite her farmyard for one four borders off, and her distance was shown
   as `? -> 2.7`. Only NOTES.md tells the agent about such roads.
6. **Tenants with no farmyard may be told to swap nearly their whole farms.** How much land moves plays
   no part in the choice. Two farms of 50 ha, each with two stray hectares beside the other, swap the
   50 ha and keep the strays. On a larger map, one exchange moved 39,902 of 40,000 parcels.
7. **Fields without access keep most tenants out.** With 30% of 2,025 parcels off the road, 58 of 64
   tenants took no part, and there were 14 exchanges, against 346 with 2%. The report names them.
   Would it be enough that an exchange cuts off no field that had access?
8. **A misspelled tenant is planned as another farm.** With `Alberts` for `Albers` in one row of the
   village, the plan is for four tenants. README.md says so.
9. **A file that's cut just after its last comma is accepted.** If the lost word was the `yes` of
   `farmyard`, and the row has a lease's end, the farmyard can be exchanged.
10. **The sheet is unsafe with names from a stranger.** A name such as `=1+1` is written as it is, and
    spreadsheets take that for a formula.
