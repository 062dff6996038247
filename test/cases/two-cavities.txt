DRAFT FOR ENGINEERING REVIEW. NOT APPROVED FOR OPERATION.
Unit 1: lineup for standby

Use this sheet only to verify positions. To move anything, use a change sheet.

Flows
  none

Valves
  [ ]  CLOSED  XV-101  outer         double block
  [ ]  CLOSED  XV-102  middle        double block
  [ ]  CLOSED  XV-103  inner         double block
  [ ]  OPEN    XV-104  first-bleed   bleeds the cavity
  [ ]  OPEN    XV-105  second-bleed  bleeds the cavity
  [ ]  CLOSED  XV-106  waste-outlet  not in use

Pumps
  none

Reviewed by ____________________  Date __________
Done by     ____________________  Date __________

DRAFT FOR ENGINEERING REVIEW. NOT APPROVED FOR OPERATION.
Unit 1: lineup for purging

Use this sheet only to verify positions. To move anything, use a change sheet.

Flows
  flush-main > XV-101 > first > XV-104 > trench

Valves
  [ ]  OPEN    XV-101  outer         carries the flow
  [ ]  CLOSED  XV-102  middle        double block
  [ ]  CLOSED  XV-103  inner         double block
  [ ]  OPEN    XV-104  first-bleed   carries the flow
  [ ]  OPEN    XV-105  second-bleed  bleeds the cavity
  [ ]  CLOSED  XV-106  waste-outlet  not in use

Pumps
  none

Reviewed by ____________________  Date __________
Done by     ____________________  Date __________

DRAFT FOR ENGINEERING REVIEW. NOT APPROVED FOR OPERATION.
Unit 1: lineup for flushing

Use this sheet only to verify positions. To move anything, use a change sheet.

Flows
  flush-main > XV-101 > first > XV-102 > second > XV-103 > filter > XV-106
    > trench

Valves
  [ ]  OPEN    XV-101  outer         carries the flow
  [ ]  OPEN    XV-102  middle        carries the flow
  [ ]  OPEN    XV-103  inner         carries the flow
  [ ]  CLOSED  XV-104  first-bleed   contains the flow
  [ ]  CLOSED  XV-105  second-bleed  contains the flow
  [ ]  OPEN    XV-106  waste-outlet  carries the flow

Pumps
  none

Reviewed by ____________________  Date __________
Done by     ____________________  Date __________

DRAFT FOR ENGINEERING REVIEW. NOT APPROVED FOR OPERATION.
Unit 1: change from standby to purging

Before you begin
  [ ]  Unit 1 matches its lineup sheet for standby.
  [ ]  Nothing is running from XV-105.
  [ ]  Nothing is running from XV-104.

Steps, in order. Confirm each one before the next
  [ ]  1.  OPEN  XV-101  outer

Afterward
  [ ]  Unit 1 matches its lineup sheet for purging.

Reviewed by ____________________  Date __________
Done by     ____________________  Date __________

DRAFT FOR ENGINEERING REVIEW. NOT APPROVED FOR OPERATION.
Unit 1: change from purging to flushing

Before you begin
  [ ]  Unit 1 matches its lineup sheet for purging.
  [ ]  It has been in purging long enough to displace what was in it before.
  [ ]  Nothing is running from XV-105.

Steps, in order. Confirm each one before the next
  [ ]  1.  CLOSE  XV-104  first-bleed
  [ ]  2.  CLOSE  XV-105  second-bleed
  [ ]  3.  OPEN   XV-106  waste-outlet
  [ ]  4.  OPEN   XV-103  inner
  [ ]  5.  OPEN   XV-102  middle

Afterward
  [ ]  Unit 1 matches its lineup sheet for flushing.

Reviewed by ____________________  Date __________
Done by     ____________________  Date __________

DRAFT FOR ENGINEERING REVIEW. NOT APPROVED FOR OPERATION.
Unit 1: change from flushing to standby

Before you begin
  [ ]  Unit 1 matches its lineup sheet for flushing.
  [ ]  It has been in flushing long enough to displace what was in it before.

Steps, in order. Confirm each one before the next
  [ ]  1.  CLOSE  XV-101  outer
  [ ]  2.  CLOSE  XV-102  middle
  [ ]  3.  CLOSE  XV-103  inner
  [ ]  4.  CLOSE  XV-106  waste-outlet
  [ ]  5.  OPEN   XV-105  second-bleed
  [ ]  6.  OPEN   XV-104  first-bleed

Afterward
  [ ]  Unit 1 matches its lineup sheet for standby.

Reviewed by ____________________  Date __________
Done by     ____________________  Date __________
