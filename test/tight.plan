cash 201
risk 5%
bill Groceries
  amount 149.61 or 158.43 or 159.36
  date 2027-02-06
bill Fuel
  amount 45.42 or 50.82
  date 2027-02-03 or 2027-02-04
bill Groceries
  amount 120.47 or 138.56 or 156.59
  date 2027-02-13 or 2027-02-14
bill Fuel
  amount 44.35 or 50.52
  date 2027-02-10
bill Groceries
  amount 138.22 or 139.48 or 172.01
  date 2027-02-20
bill Fuel
  amount 34.16 or 45.89
  date 2027-02-17
bill Groceries
  amount 144.74 or 147.44 or 186.75
  date 2027-02-27
bill Fuel
  amount 39.56 or 46.45
  date 2027-02-24
bill Rent
  amount 877.03
  date 2027-02-26
bill Power
  amount 108.05 or 110.76 or 139.38
  date 2027-02-01 or 2027-02-02
  movable to 2027-02-11
  movable to 2027-02-13
  movable to 2027-02-22
bill Gas
  amount 58.80 or 77.32 or 85.58
  date 2027-02-22
bill Water
  amount 34.87 or 52.78
  date 2027-02-15
bill Phone
  amount 73.27
  date 2027-02-21
  movable to 2027-03-02
  movable to 2027-03-04
  movable to 2027-03-13
bill Internet
  amount 53.38
  date 2027-02-08 or 2027-02-09 or 2027-02-10
  movable to 2027-02-13
  movable to 2027-02-22
  movable to 2027-02-25
bill Car loan
  amount 326.97
  date 2027-02-10
bill Insurance
  amount 112.13
  date 2027-02-09
  movable to 2027-02-18
  movable to 2027-02-20
  movable to 2027-02-24
bill Card
  amount 74.54 or 101.92
  date 2027-02-12
  movable to 2027-02-17
  movable to 2027-02-25
  movable to 2027-03-04
bill Daycare
  amount 461.96
  date 2027-02-14
  movable to 2027-02-16
  movable to 2027-02-18
  movable to 2027-02-26
bill Streaming
  amount 16.54
  date 2027-02-21 or 2027-02-22 or 2027-02-23
bill Gym
  amount 26.02
  date 2027-02-19 or 2027-02-20 or 2027-02-21
pay Shifts
  amount 391.06 or 442.86 or 453.89
  date 2027-02-05
pay Shifts
  amount 309.64 or 361.05 or 391.26
  date 2027-02-12 or 2027-02-15
pay Shifts
  amount 316.92 or 319.47 or 463.92
  date 2027-02-19
pay Shifts
  amount 289.40 or 326.22 or 366.07
  date 2027-02-26 or 2027-03-01
pay Alex
  amount 763.77
  date 2027-02-01
pay Alex
  amount 763.77
  date 2027-02-15
