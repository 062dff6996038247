DRAFT FOR ENGINEERING REVIEW. NOT APPROVED FOR OPERATION.
Unit 1: lineup for on-a

Use this sheet only to verify positions. To move anything, use a change sheet.

Flows
  tank > P-910 > header
  header > XV-101 > a > XV-102 > trench
  seal-tank > P-105 > seal > XV-105 > trench

Valves
  [ ]  OPEN    XV-101  a-inlet      carries the flow
  [ ]  OPEN    XV-102  a-outlet     carries the flow
  [ ]  CLOSED  XV-103  b-inlet      contains the flow
  [ ]  CLOSED  XV-104  b-outlet     not in use
  [ ]  OPEN    XV-105  seal-outlet  carries the flow

Pumps
  [ ]  RUNNING  P-910  supply
  [ ]  RUNNING  P-105  seal-pump

Reviewed by ____________________  Date __________
Done by     ____________________  Date __________

DRAFT FOR ENGINEERING REVIEW. NOT APPROVED FOR OPERATION.
Unit 1: lineup for on-b

Use this sheet only to verify positions. To move anything, use a change sheet.

Flows
  tank > P-910 > header
  header > XV-103 > b > XV-104 > trench
  seal-tank > P-105 > seal > XV-105 > trench

Valves
  [ ]  CLOSED  XV-101  a-inlet      contains the flow
  [ ]  CLOSED  XV-102  a-outlet     not in use
  [ ]  OPEN    XV-103  b-inlet      carries the flow
  [ ]  OPEN    XV-104  b-outlet     carries the flow
  [ ]  OPEN    XV-105  seal-outlet  carries the flow

Pumps
  [ ]  RUNNING  P-910  supply
  [ ]  RUNNING  P-105  seal-pump

Reviewed by ____________________  Date __________
Done by     ____________________  Date __________

DRAFT FOR ENGINEERING REVIEW. NOT APPROVED FOR OPERATION.
Unit 1: change from on-a to on-b

Before you begin
  [ ]  Unit 1 matches its lineup sheet for on-a.
  [ ]  It has been in on-a long enough to displace what was in it before.

Steps, in order. Confirm each one before the next
  [ ]  1.  STOP   P-910   supply
  [ ]  2.  CLOSE  XV-101  a-inlet
  [ ]  3.  CLOSE  XV-102  a-outlet
  [ ]  4.  OPEN   XV-104  b-outlet
  [ ]  5.  OPEN   XV-103  b-inlet
  [ ]  6.  START  P-910   supply

Afterward
  [ ]  Unit 1 matches its lineup sheet for on-b.

Reviewed by ____________________  Date __________
Done by     ____________________  Date __________
