DRAFT FOR ENGINEERING REVIEW. NOT APPROVED FOR OPERATION.
Unit 2: lineup for idle

Use this sheet only to verify positions. To move anything, use a change sheet.

Flows
  none

Valves
  [ ]  OPEN    HV-201  root          locked open
  [ ]  CLOSED  XV-202  outer         double block
  [ ]  CLOSED  XV-203  inner         double block
  [ ]  CLOSED  XV-204  waste         not in use
  [ ]  CLOSED  XV-205  first-bleed   not in use
  [ ]  OPEN    XV-206  second-bleed  bleeds the cavity

Pumps
  none

Reviewed by ____________________  Date __________
Done by     ____________________  Date __________

DRAFT FOR ENGINEERING REVIEW. NOT APPROVED FOR OPERATION.
Unit 2: lineup for running

Use this sheet only to verify positions. To move anything, use a change sheet.

Flows
  intake > HV-201 > first > XV-202 > second > XV-203 > filter > XV-204 > trench

Valves
  [ ]  OPEN    HV-201  root          locked open
  [ ]  OPEN    XV-202  outer         carries the flow
  [ ]  OPEN    XV-203  inner         carries the flow
  [ ]  OPEN    XV-204  waste         carries the flow
  [ ]  CLOSED  XV-205  first-bleed   contains the flow
  [ ]  CLOSED  XV-206  second-bleed  contains the flow

Pumps
  none

Reviewed by ____________________  Date __________
Done by     ____________________  Date __________

DRAFT FOR ENGINEERING REVIEW. NOT APPROVED FOR OPERATION.
Unit 2: lineup for purging

Use this sheet only to verify positions. To move anything, use a change sheet.

Flows
  intake > HV-201 > first > XV-205 > trench

Valves
  [ ]  OPEN    HV-201  root          locked open
  [ ]  CLOSED  XV-202  outer         double block
  [ ]  CLOSED  XV-203  inner         double block
  [ ]  CLOSED  XV-204  waste         not in use
  [ ]  OPEN    XV-205  first-bleed   carries the flow
  [ ]  OPEN    XV-206  second-bleed  bleeds the cavity

Pumps
  none

Reviewed by ____________________  Date __________
Done by     ____________________  Date __________

DRAFT FOR ENGINEERING REVIEW. NOT APPROVED FOR OPERATION.
Unit 2: change from idle to running

Before you begin
  [ ]  Unit 2 matches its lineup sheet for idle.
  [ ]  Nothing is running from XV-206.

Steps, in order. Confirm each one before the next
  [ ]  1.  CLOSE  XV-206  second-bleed
  [ ]  2.  OPEN   XV-204  waste
  [ ]  3.  OPEN   XV-203  inner
  [ ]  4.  OPEN   XV-202  outer

Afterward
  [ ]  Unit 2 matches its lineup sheet for running.

Reviewed by ____________________  Date __________
Done by     ____________________  Date __________

DRAFT FOR ENGINEERING REVIEW. NOT APPROVED FOR OPERATION.
Unit 2: change from running to purging

Before you begin
  [ ]  Unit 2 matches its lineup sheet for running.
  [ ]  It has been in running long enough to displace what was in it before.

Steps, in order. Confirm each one before the next
  [ ]  1.  CLOSE  XV-202  outer
  [ ]  2.  CLOSE  XV-203  inner
  [ ]  3.  CLOSE  XV-204  waste
  [ ]  4.  OPEN   XV-206  second-bleed
  [ ]  5.  OPEN   XV-205  first-bleed

Afterward
  [ ]  Unit 2 matches its lineup sheet for purging.

Reviewed by ____________________  Date __________
Done by     ____________________  Date __________
