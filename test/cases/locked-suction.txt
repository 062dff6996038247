DRAFT FOR ENGINEERING REVIEW. NOT APPROVED FOR OPERATION.
Filter Gallery
Unit 2: lineup for producing

Use this sheet only to verify positions. To move anything, use a change sheet.

Flows
  intake > HV-4417 > suction > P-201 > discharge > XV-202 > filter > XV-203
    > filtrate-main

Valves
  [ ]  OPEN    HV-4417  feed-suction     locked open
  [ ]  OPEN    XV-202   feed-inlet       carries the flow
  [ ]  OPEN    XV-203   filtrate-outlet  carries the flow
  [ ]  CLOSED  XV-204   flush-inlet      contains the flow
  [ ]  CLOSED  XV-205   waste-outlet     contains the flow
  [ ]  CLOSED  XV-206   cleaner-inlet    contains the flow

Pumps
  [ ]  RUNNING  P-201  feed-pump

Reviewed by ____________________  Date __________
Done by     ____________________  Date __________

DRAFT FOR ENGINEERING REVIEW. NOT APPROVED FOR OPERATION.
Filter Gallery
Unit 2: lineup for flushing

Use this sheet only to verify positions. To move anything, use a change sheet.

Flows
  flush-main > XV-204 > filter > XV-205 > trench

Valves
  [ ]  OPEN    HV-4417  feed-suction     locked open
  [ ]  CLOSED  XV-202   feed-inlet       contains the flow
  [ ]  CLOSED  XV-203   filtrate-outlet  contains the flow
  [ ]  OPEN    XV-204   flush-inlet      carries the flow
  [ ]  OPEN    XV-205   waste-outlet     carries the flow
  [ ]  CLOSED  XV-206   cleaner-inlet    contains the flow

Pumps
  [ ]  STOPPED  P-201  feed-pump

Other units
  [ ]  No other unit is in, entering or leaving flushing.

Reviewed by ____________________  Date __________
Done by     ____________________  Date __________

DRAFT FOR ENGINEERING REVIEW. NOT APPROVED FOR OPERATION.
Filter Gallery
Unit 2: lineup for cleaning

Use this sheet only to verify positions. To move anything, use a change sheet.

Flows
  cleaning-main > XV-206 > filter > XV-205 > trench

Valves
  [ ]  OPEN    HV-4417  feed-suction     locked open
  [ ]  CLOSED  XV-202   feed-inlet       contains the flow
  [ ]  CLOSED  XV-203   filtrate-outlet  contains the flow
  [ ]  CLOSED  XV-204   flush-inlet      contains the flow
  [ ]  OPEN    XV-205   waste-outlet     carries the flow
  [ ]  OPEN    XV-206   cleaner-inlet    carries the flow

Pumps
  [ ]  STOPPED  P-201  feed-pump

Reviewed by ____________________  Date __________
Done by     ____________________  Date __________

DRAFT FOR ENGINEERING REVIEW. NOT APPROVED FOR OPERATION.
Filter Gallery
Unit 2: change from producing to flushing

Before you begin
  [ ]  Unit 2 matches its lineup sheet for producing.
  [ ]  It has been in producing long enough to displace what was in it before.
  [ ]  No other unit is in, entering or leaving flushing.

Steps, in order. Confirm each one before the next
  [ ]  1.  STOP   P-201   feed-pump
  [ ]  2.  CLOSE  XV-202  feed-inlet
  [ ]  3.  CLOSE  XV-203  filtrate-outlet
  [ ]  4.  OPEN   XV-205  waste-outlet
  [ ]  5.  OPEN   XV-204  flush-inlet

Afterward
  [ ]  Unit 2 matches its lineup sheet for flushing.

Reviewed by ____________________  Date __________
Done by     ____________________  Date __________

DRAFT FOR ENGINEERING REVIEW. NOT APPROVED FOR OPERATION.
Filter Gallery
Unit 2: change from flushing to producing

Before you begin
  [ ]  Unit 2 matches its lineup sheet for flushing.
  [ ]  It has been in flushing long enough to displace what was in it before.

Steps, in order. Confirm each one before the next
  [ ]  1.  CLOSE  XV-204  flush-inlet
  [ ]  2.  CLOSE  XV-205  waste-outlet
  [ ]  3.  OPEN   XV-203  filtrate-outlet
  [ ]  4.  OPEN   XV-202  feed-inlet
  [ ]  5.  START  P-201   feed-pump

Afterward
  [ ]  Unit 2 matches its lineup sheet for producing.

Reviewed by ____________________  Date __________
Done by     ____________________  Date __________

DRAFT FOR ENGINEERING REVIEW. NOT APPROVED FOR OPERATION.
Filter Gallery
Unit 2: change from flushing to cleaning

Before you begin
  [ ]  Unit 2 matches its lineup sheet for flushing.
  [ ]  It has been in flushing long enough to displace what was in it before.

Steps, in order. Confirm each one before the next
  [ ]  1.  CLOSE  XV-204  flush-inlet
  [ ]  2.  OPEN   XV-206  cleaner-inlet

Afterward
  [ ]  Unit 2 matches its lineup sheet for cleaning.

Reviewed by ____________________  Date __________
Done by     ____________________  Date __________

DRAFT FOR ENGINEERING REVIEW. NOT APPROVED FOR OPERATION.
Filter Gallery
Unit 2: change from cleaning to flushing

Before you begin
  [ ]  Unit 2 matches its lineup sheet for cleaning.
  [ ]  It has been in cleaning long enough to displace what was in it before.
  [ ]  No other unit is in, entering or leaving flushing.

Steps, in order. Confirm each one before the next
  [ ]  1.  CLOSE  XV-206  cleaner-inlet
  [ ]  2.  OPEN   XV-204  flush-inlet

Afterward
  [ ]  Unit 2 matches its lineup sheet for flushing.

Reviewed by ____________________  Date __________
Done by     ____________________  Date __________
