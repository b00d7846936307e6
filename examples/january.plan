# Sam works shifts, and Alex is paid twice a month.
cash 840.00
risk 5%

pay Sam
  amount 610 (20%) or 820 (50%) or 960 (30%)
  date 2027-01-14 (70%) or 2027-01-18 (30%)
pay Alex
  amount 735.40
  date 2027-01-15
pay Sam
  amount 610 (20%) or 820 (50%) or 960 (30%)
  date 2027-01-28

bill Groceries
  amount 140 or 175 or 210
  date 2027-01-09
bill Power
  amount 96.20 (60%) or 148.75 (40%)
  date 2027-01-12 or 2027-01-14
  movable to 2027-01-22
bill Rent
  amount 1,150
  date 2027-01-15
bill Car loan
  amount 265
  date 2027-01-15
  movable to 2027-01-25
bill Groceries
  amount 140 or 175 or 210
  date 2027-01-23
bill Car repair
  amount 0 (90%) or 380 (10%)
  date 2027-01-25
  movable to 2027-01-29
