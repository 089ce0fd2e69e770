Cymraeg: moved from revision 1 to 3 and applied 4 reviews.

Reviews
  de (south; right), as it was before revision 2: 1 review, from level 2 to level 3
  llefrith (milk), as it was before revision 3: 2 reviews, from level 3 to level 1
  de (right), as it was before revision 3: 1 review, from level 3 to level 5

Revision 2: one meaning to a card
  Split de (south; right)
    into de (south): still level 3
    into de (right): still level 3
  Split ysgol (school)
    into ysgol (school): still level 4
    into ysgol (ladder): a new meaning, so unlearned

Revision 3: tidying up
  Merged into llaeth, llefrith (milk): level 1, the weakest of
    llaeth (milk): level 6
    llefrith (milk): level 1
  Reworded de (right) as de (right-hand side): still level 5
  Retired ffacs (fax): it was level 1
  Added dŵr (water): unlearned

New practice dates
  2020-03-03  level 1  llaeth, llefrith (milk)
  2020-03-08  level 3  de (south)
  2020-03-12  level 4  ysgol (school)
  2020-04-07  level 5  de (right-hand side)
