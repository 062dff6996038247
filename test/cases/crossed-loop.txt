DRAFT FOR ENGINEERING REVIEW. NOT APPROVED FOR OPERATION.
Unit 1: lineup for idle

Use this sheet only to verify positions. To move anything, use a change sheet.

Flows
  none

Valves
  [ ]  CLOSED  XV-105  spill   not in use
  [ ]  CLOSED  XV-103  back    not in use
  [ ]  CLOSED  XV-102  outlet  not in use
  [ ]  CLOSED  XV-101  inlet   not in use
  [ ]  CLOSED  XV-104  makeup  not in use

Pumps
  none

Reviewed by ____________________  Date __________
Done by     ____________________  Date __________

DRAFT FOR ENGINEERING REVIEW. NOT APPROVED FOR OPERATION.
Unit 1: lineup for cleaning

Use this sheet only to verify positions. To move anything, use a change sheet.

Flows
  loop-tank > XV-101 > filter > XV-102 > tee > XV-103 > loop-tank
  day-tank > XV-104 > tee > XV-105 > trench

Valves
  [ ]  OPEN  XV-105  spill   carries the flow
  [ ]  OPEN  XV-103  back    carries the flow
  [ ]  OPEN  XV-102  outlet  carries the flow
  [ ]  OPEN  XV-101  inlet   carries the flow
  [ ]  OPEN  XV-104  makeup  carries the flow

Pumps
  none

Reviewed by ____________________  Date __________
Done by     ____________________  Date __________

DRAFT FOR ENGINEERING REVIEW. NOT APPROVED FOR OPERATION.
Unit 1: change from idle to cleaning

Before you begin
  [ ]  Unit 1 matches its lineup sheet for idle.

Steps, in order. Confirm each one before the next
  [ ]  1.  OPEN  XV-105  spill
  [ ]  2.  OPEN  XV-103  back
  [ ]  3.  OPEN  XV-102  outlet
  [ ]  4.  OPEN  XV-101  inlet
  [ ]  5.  OPEN  XV-104  makeup

Afterward
  [ ]  Unit 1 matches its lineup sheet for cleaning.

Reviewed by ____________________  Date __________
Done by     ____________________  Date __________

DRAFT FOR ENGINEERING REVIEW. NOT APPROVED FOR OPERATION.
Unit 1: change from cleaning to idle

Before you begin
  [ ]  Unit 1 matches its lineup sheet for cleaning.
  [ ]  It has been in cleaning long enough to displace what was in it before.

Steps, in order. Confirm each one before the next
  [ ]  1.  CLOSE  XV-104  makeup
  [ ]  2.  CLOSE  XV-101  inlet
  [ ]  3.  CLOSE  XV-102  outlet
  [ ]  4.  CLOSE  XV-103  back
  [ ]  5.  CLOSE  XV-105  spill

Afterward
  [ ]  Unit 1 matches its lineup sheet for idle.

Reviewed by ____________________  Date __________
Done by     ____________________  Date __________
