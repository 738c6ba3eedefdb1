Monthly recurring revenue

Month     Opening       New  Expanded  Reduced    Lost  Returning   Closing  Customers
2026-01      0.00  1,400.00      0.00     0.00    0.00       0.00  1,400.00          2
2026-02  1,400.00    304.00      0.00     0.00    0.00       0.00  1,704.00          4
2026-03  1,704.00      0.00    220.00     0.00    0.00       0.00  1,924.00          4
2026-04  1,924.00      0.00      0.00  -225.00  -99.00       0.00  1,600.00          2
2026-05  1,600.00      0.00    225.00     0.00    0.00       0.00  1,825.00          3
2026-06  1,825.00      0.00      0.00     0.00    0.00     149.00  1,974.00          4

Provisional from 2026-06: the 30-day grace period for renewals hasn't run out.

Revenue retained, by first month and months since

Group     Revenue    +1    +2    +3    +4    +5  2026-06
2026-01  1,400.00  100%  114%  114%  114%  114%     114%
2026-02    304.00  107%    0%   74%  123%           123%

Paying customers retained, by first month and months since

Group    Customers    +1    +2    +3    +4    +5  2026-06
2026-01          2  100%  100%  100%  100%  100%     100%
2026-02          2  100%    0%   50%  100%           100%
