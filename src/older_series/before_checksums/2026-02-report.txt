Advertised pay index for 2026-02: 110.0000 (final, 2026-01 = 100)

Change since 2026-01
  Pay for the same jobs   +10.00%
  Mix of jobs advertised   +0.00%
  Plain average of ads    +10.00%  $100,000 to $110,000

Largest contributions
  Group        Ads      Pay    Points
  nurse in wa    1  +10.00%  +10.0000

Ads
  Counted in 1 group (0 pooled)  1
  Total                          1

No revisions.
