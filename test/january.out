Chance of running short: 31.31%

Day             First short  Short by then  What may land
Start                    0%             0%  Opening cash of $840.00
Sat 2027-01-09           0%             0%  Groceries
Tue 2027-01-12           0%             0%  Power
Thu 2027-01-14           0%             0%  Sam, Power
Fri 2027-01-15       30.00%         30.00%  Alex, Rent, Car loan
Mon 2027-01-18           0%         30.00%  Sam
Sat 2027-01-23           0%         30.00%  Groceries
Mon 2027-01-25        1.31%         31.31%  Car repair
Thu 2027-01-28           0%         31.31%  Sam

Cushion for a risk of at most 5.00%: $163.35
With that much more at the start, the chance is 4.06%.

Best bill to postpone: Car loan, from Fri 2027-01-15 to Mon 2027-01-25

Bill        Moved to        Chance short  Cushion
Power       Fri 2027-01-22        21.47%   $49.60
Car loan    Mon 2027-01-25         1.87%    $0.00
Car repair  Fri 2027-01-29        30.00%  $163.35
