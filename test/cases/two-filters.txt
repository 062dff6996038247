DRAFT FOR ENGINEERING REVIEW. NOT APPROVED FOR OPERATION.
Filter Gallery
Unit 2: lineup for filtering

Use this sheet only to verify positions. To move anything, use a change sheet.

Flows
  intake > XV-201 > feed-spool > XV-202 > filter > XV-207 > trench

Valves
  [ ]  OPEN    XV-201   feed-outer     carries the flow
  [ ]  OPEN    XV-202   feed-inner     carries the flow
  [ ]  CLOSED  HV-4417  feed-bleed     contains the flow
  [ ]  CLOSED  XV-204   cleaner-outer  double block
  [ ]  CLOSED  XV-205   cleaner-inner  double block
  [ ]  OPEN    XV-206   cleaner-bleed  bleeds the cavity
  [ ]  OPEN    XV-207   waste-outlet   carries the flow
  [ ]  CLOSED  XV-208   flush-outer    double block
  [ ]  CLOSED  XV-209   flush-inner    double block
  [ ]  OPEN    XV-210   flush-bleed    bleeds the cavity

Pumps
  [ ]  STOPPED  P-920  cleaning-pump  unless another unit is using it

Reviewed by ____________________  Date __________
Done by     ____________________  Date __________

DRAFT FOR ENGINEERING REVIEW. NOT APPROVED FOR OPERATION.
Filter Gallery
Unit 2: lineup for flushing

Use this sheet only to verify positions. To move anything, use a change sheet.

Flows
  flush-main > XV-208 > flush-spool > XV-209 > filter > XV-207 > trench

Valves
  [ ]  CLOSED  XV-201   feed-outer     double block
  [ ]  CLOSED  XV-202   feed-inner     double block
  [ ]  OPEN    HV-4417  feed-bleed     bleeds the cavity
  [ ]  CLOSED  XV-204   cleaner-outer  double block
  [ ]  CLOSED  XV-205   cleaner-inner  double block
  [ ]  OPEN    XV-206   cleaner-bleed  bleeds the cavity
  [ ]  OPEN    XV-207   waste-outlet   carries the flow
  [ ]  OPEN    XV-208   flush-outer    carries the flow
  [ ]  OPEN    XV-209   flush-inner    carries the flow
  [ ]  CLOSED  XV-210   flush-bleed    contains the flow

Pumps
  [ ]  STOPPED  P-920  cleaning-pump  unless another unit is using it

Other units
  [ ]  No other unit is in, entering or leaving flushing.

Reviewed by ____________________  Date __________
Done by     ____________________  Date __________

DRAFT FOR ENGINEERING REVIEW. NOT APPROVED FOR OPERATION.
Filter Gallery
Unit 2: lineup for cleaning

Use this sheet only to verify positions. To move anything, use a change sheet.

Flows
  cleaning-tank > P-920 > cleaning-supply > XV-204 > cleaner-spool > XV-205
    > filter > XV-207 > trench

Valves
  [ ]  CLOSED  XV-201   feed-outer     double block
  [ ]  CLOSED  XV-202   feed-inner     double block
  [ ]  OPEN    HV-4417  feed-bleed     bleeds the cavity
  [ ]  OPEN    XV-204   cleaner-outer  carries the flow
  [ ]  OPEN    XV-205   cleaner-inner  carries the flow
  [ ]  CLOSED  XV-206   cleaner-bleed  contains the flow
  [ ]  OPEN    XV-207   waste-outlet   carries the flow
  [ ]  CLOSED  XV-208   flush-outer    double block
  [ ]  CLOSED  XV-209   flush-inner    double block
  [ ]  OPEN    XV-210   flush-bleed    bleeds the cavity

Pumps
  [ ]  RUNNING  P-920  cleaning-pump

Reviewed by ____________________  Date __________
Done by     ____________________  Date __________

DRAFT FOR ENGINEERING REVIEW. NOT APPROVED FOR OPERATION.
Filter Gallery
Unit 2: change from filtering to flushing

Before you begin
  [ ]  Unit 2 matches its lineup sheet for filtering.
  [ ]  It has been in filtering long enough to displace what was in it before.
  [ ]  No other unit is in, entering or leaving flushing.
  [ ]  Nothing is running from XV-206.
  [ ]  Nothing is running from XV-210.

Steps, in order. Confirm each one before the next
  [ ]  1.  CLOSE  XV-201   feed-outer
  [ ]  2.  CLOSE  XV-202   feed-inner
  [ ]  3.  CLOSE  XV-210   flush-bleed
  [ ]  4.  OPEN   HV-4417  feed-bleed
  [ ]  5.  OPEN   XV-209   flush-inner
  [ ]  6.  OPEN   XV-208   flush-outer

Afterward
  [ ]  Unit 2 matches its lineup sheet for flushing.

Reviewed by ____________________  Date __________
Done by     ____________________  Date __________

DRAFT FOR ENGINEERING REVIEW. NOT APPROVED FOR OPERATION.
Filter Gallery
Unit 2: change from flushing to cleaning

Before you begin
  [ ]  Unit 2 matches its lineup sheet for flushing.
  [ ]  It has been in flushing long enough to displace what was in it before.
  [ ]  Nothing is running from XV-206.
  [ ]  Nothing is running from HV-4417.

Steps, in order. Confirm each one before the next
  [ ]  1.  CLOSE  XV-208  flush-outer
  [ ]  2.  CLOSE  XV-209  flush-inner
  [ ]  3.  CLOSE  XV-206  cleaner-bleed
  [ ]  4.  OPEN   XV-210  flush-bleed
  [ ]  5.  OPEN   XV-205  cleaner-inner
  [ ]  6.  OPEN   XV-204  cleaner-outer
  [ ]  7.  START  P-920   cleaning-pump  unless another unit is using it

A unit is using a shared pump from its START step until its STOP step, even if
it skips them. Ask the other units' operators, and don't go by their valves.

Afterward
  [ ]  Unit 2 matches its lineup sheet for cleaning.

Reviewed by ____________________  Date __________
Done by     ____________________  Date __________

DRAFT FOR ENGINEERING REVIEW. NOT APPROVED FOR OPERATION.
Filter Gallery
Unit 2: change from cleaning to flushing

Before you begin
  [ ]  Unit 2 matches its lineup sheet for cleaning.
  [ ]  It has been in cleaning long enough to displace what was in it before.
  [ ]  No other unit is in, entering or leaving flushing.
  [ ]  Nothing is running from HV-4417.
  [ ]  Nothing is running from XV-210.

Steps, in order. Confirm each one before the next
  [ ]  1.  STOP   P-920   cleaning-pump  unless another unit is using it
  [ ]  2.  CLOSE  XV-204  cleaner-outer
  [ ]  3.  CLOSE  XV-205  cleaner-inner
  [ ]  4.  CLOSE  XV-210  flush-bleed
  [ ]  5.  OPEN   XV-206  cleaner-bleed
  [ ]  6.  OPEN   XV-209  flush-inner
  [ ]  7.  OPEN   XV-208  flush-outer

A unit is using a shared pump from its START step until its STOP step, even if
it skips them. Ask the other units' operators, and don't go by their valves.

Afterward
  [ ]  Unit 2 matches its lineup sheet for flushing.

Reviewed by ____________________  Date __________
Done by     ____________________  Date __________

DRAFT FOR ENGINEERING REVIEW. NOT APPROVED FOR OPERATION.
Filter Gallery
Unit 2: change from flushing to filtering

Before you begin
  [ ]  Unit 2 matches its lineup sheet for flushing.
  [ ]  It has been in flushing long enough to displace what was in it before.
  [ ]  Nothing is running from XV-206.
  [ ]  Nothing is running from HV-4417.

Steps, in order. Confirm each one before the next
  [ ]  1.  CLOSE  XV-208   flush-outer
  [ ]  2.  CLOSE  XV-209   flush-inner
  [ ]  3.  CLOSE  HV-4417  feed-bleed
  [ ]  4.  OPEN   XV-210   flush-bleed
  [ ]  5.  OPEN   XV-202   feed-inner
  [ ]  6.  OPEN   XV-201   feed-outer

Afterward
  [ ]  Unit 2 matches its lineup sheet for filtering.

Reviewed by ____________________  Date __________
Done by     ____________________  Date __________
