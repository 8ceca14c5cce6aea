# Notes

## Rules that must always hold
1. No object is paid above its insured value.
2. Loss to a set is never counted twice: no object loses more value than it had, and one that is paid
   as a total loss gets nothing more for its set.
3. The deductible is taken once per event. One at most is taken, and no other that had something to
   take would have left a lower payment before rounding.
4. Paid and unpaid amounts add up to the assessed loss, to the cent. Neither is ever negative.
5. Every reduction names the clause of the policy that made it, and so does any rounding.
6. No limit is exceeded, and limits apply in the policy's stated order, each taking no more than it
   has to.
7. An object that's found unharmed is never a total loss.
8. A group limit's step carries a warning just when it cut something, and later limits hold some,
   but not all, of the objects in its scope on which it left something due. A limit *holds* an
   object if it's a limit per object that cut it, or a group limit that covers it and cut anything
   at all. No other step carries a warning, and a warning changes no amount. A yearly limit is a
   group limit.
9. Rules 1 to 8 hold of each event in a year.
10. Over a whole year, no object is paid above its insured value or loses more value than it had,
    and no yearly limit is exceeded.
11. A year's first event is settled just as it would be alone, and a later event never changes an
    earlier one's settlement.
12. Under a rounding clause, each object's payment is a multiple of 0.05, and is less than 0.05 from
    what the terms left for it. Rules 1, 4, 6 and 10 hold of the rounded payments. Without such a
    clause, no payment is rounded.
13. Rounding never pays more than the assessed loss. With no term, a loss of 1,234.53 is paid
    1,234.50.
14. Nothing is settled in which two different sets, or two events, have names that are *alike*.
    Names are alike if they differ only in case, in white space at either end, or in whether an
    accented letter is one character or two. Accents themselves count.
15. An object's *cover left* after an event is exactly the cap that the next event puts on it.
16. No name can add a line to a statement.

## Other rules
- All amounts are in one currency, and exact to the cent.
- Insured values are agreed values. So there is no market value, no cut for underinsurance and no
  deduction for salvage. Their cap comes before all of the stated terms.
- The call for one event knows of no earlier ones, and treats a yearly limit as wholly unused.
- A percentage of a value is rounded to the nearest cent, and half a cent goes up.
- A shared cut is rounded down for each object. The spare cents go to the largest remainders, and in
  a tie to the object that the policy lists first.
- Of the deductibles that would take something at their stated places, the one is taken that, as the
  policy's only deductible, leaves the lowest final payment. In a tie it's the one that takes the
  most, and then the one that's listed first. If none would take anything, none does.
- A deductible keeps its stated place. So a later limit can absorb it, and the full limit is paid.
  It can even raise the payment, if a wide limit and then a narrow one follow it.
- No order of the terms is refused, even one under which more damage lowers the payment.
- For each warning, the statement names the limit's clause, and says that another order of the
  limits might pay more and that the order should be checked against the policy's wording.
- A term may list no objects, since a collection may have none of that kind. It takes nothing.
- The threshold for a total loss has to be above 0 and at most 100.
- Only a total loss breaks a set. A restored member doesn't, even if it's left nearly worthless.
- A member that's excluded by a limit of zero still breaks its set, and the survivors are paid.
- Loss to a set plays no part in the choice between restoration and total loss.
- A finding for a set that isn't broken adds nothing.
- The settlement has a line for every insured object, even one that lost nothing, and a step for
  every term. A term that takes nothing from an object isn't among its reductions.
- Ids are compared exactly, with their case and spaces, and a finding has to name its set exactly.
- Case and white space are as Unicode has them, for no language in particular. So "ß" is alike to
  "SS" and "ss", and the Turkish "ı" isn't alike to "I".
- Two sets that are alike are refused with both spellings, in the policy's order, even if one of
  them has only one member.
- In an id, a clause or an event's name, a statement prints one space for each control character,
  and for each Unicode line or paragraph separator. Such names are accepted, and the calls return
  them unchanged, also in a refusal and its message.
- An insured value has to be above zero, and an object is in at most one set.
- These contradictions are refused: an object that's listed twice, two sets whose names are alike, a
  set with only one member, a term or a finding for something that the policy doesn't list, and a
  second finding for an object or a set. So are insured values that add up to more than
  46,116,860,184,273,879.03, beyond which the sum of the losses might not fit in 64 bits.

### Under a rounding clause
- Rounding comes after all of the terms, and changes no assessed loss, cut, choice of deductible or
  warning in that event. The event's payment is the sum of its objects', and isn't rounded again.
- A payment goes to the nearest multiple of 0.05. But it goes down if going up would pass the
  object's assessed loss, its insured value (in a year, its cap), or any limit that covers it,
  wherever that stands among the terms and whether or not it cut anything.
- What other objects lose by rounding makes room under a group limit. If there's room for only some
  to go up, those that need 0.01 come before those that need 0.02, and then the policy's order
  decides. No payment goes up by more than 0.02, even to make up for another.
- Rounding isn't among an object's reductions or the event's steps. What's unpaid is the sum of the
  reductions, plus what rounding took or less what it added.
- The statement shows it after the cuts, as "Plus" or "Less" and the clause. Where it comes to
  nothing, for an object or for the event, the settlement has no rounding and the statement no row.

### In a year
- The caller passes the policy as written, and all of the events in the order that they happened.
- An object's *remaining value* starts at its insured value. Each event lowers it by the object's
  lost value and its loss to a set, paid or not, and never by a restoration cost. It takes the place
  of the insured value for depreciation, the threshold, a total loss and loss to a set.
- Before any term, an object's loss is cut to its cover left: the lesser of its remaining value, and
  its insured value less all that earlier events paid for it. That's one reduction, under the clause
  on insured values.
- An object with no remaining value is *gone*. It keeps its line, with no loss and the outcome
  "undamaged". It doesn't break its set again, and isn't a survivor. A later finding for it is
  refused, even one of no harm.
- Survivors lose value only in an event in which another member is a total loss. A set that's down
  to one member, or none, isn't a contradiction, and a finding for it adds nothing.
- What's left of a yearly limit is its amount, less what earlier events finally paid for the objects
  in its scope. At its stated place it acts as a group limit of that much, also for the choice of
  deductible and for warnings. All other terms start afresh, so each event bears its own deductible.
- What has been paid so far and what's left of a yearly limit go by the rounded payments. Remaining
  values aren't rounded.
- A year may have no events, but its policy is still checked. Two events whose names are the same
  or alike are refused, and the first that repeats an earlier one is named as it was entered. Any
  other name will do, even a blank one.
- If anything is refused, the whole year is. A problem in the policy comes first, and names no
  event. Next comes a repeated name, and then the first event whose findings have a problem, which
  is named.
- A number outside its range is `Error::Call`, as it is for one event. Its message gives the
  positions of the event and the finding, and not their names.
- The statement gives each event under its name. It adds the remaining value, the payments so far
  and the cover left of each object with a loss in that event, and what's left of every yearly
  limit, by clause.
- Where yearly limits have exactly the same clause, each of their rows adds the term's place among
  all the terms, counted from 1, and its scope: "(term 2: drawing)". Several objects are given by
  the one that comes first in the policy, as "painting and 1 more", even if they're all that it
  insures. The other scopes are "all objects" and "no objects".
