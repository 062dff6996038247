DRAFT FOR ENGINEERING REVIEW. NOT APPROVED FOR OPERATION.
Unit 1: lineup for idle

Use this sheet only to verify positions. To move anything, use a change sheet.

Flows
  none

Valves
  [ ]  CLOSED  XV-100  tank-outlet  not in use
  [ ]  CLOSED  XV-101  inlet        not in use
  [ ]  CLOSED  XV-102  outlet       not in use

Pumps
  [ ]  STOPPED  P-910  supply
  [ ]  STOPPED  P-101  booster

Reviewed by ____________________  Date __________
Done by     ____________________  Date __________

DRAFT FOR ENGINEERING REVIEW. NOT APPROVED FOR OPERATION.
Unit 1: lineup for flushing

Use this sheet only to verify positions. To move anything, use a change sheet.

Flows
  branch > XV-101 > suction > P-101 > discharge > XV-102 > trench
  tank > XV-100 > suction-main > P-910 > header

Valves
  [ ]  OPEN  XV-100  tank-outlet  carries the flow
  [ ]  OPEN  XV-101  inlet        carries the flow
  [ ]  OPEN  XV-102  outlet       carries the flow

Pumps
  [ ]  RUNNING  P-910  supply
  [ ]  RUNNING  P-101  booster

Reviewed by ____________________  Date __________
Done by     ____________________  Date __________

DRAFT FOR ENGINEERING REVIEW. NOT APPROVED FOR OPERATION.
Unit 1: change from idle to flushing

Before you begin
  [ ]  Unit 1 matches its lineup sheet for idle.

Steps, in order. Confirm each one before the next
  [ ]  1.  OPEN   XV-102  outlet
  [ ]  2.  OPEN   XV-101  inlet
  [ ]  3.  OPEN   XV-100  tank-outlet
  [ ]  4.  START  P-910   supply
  [ ]  5.  START  P-101   booster

Afterward
  [ ]  Unit 1 matches its lineup sheet for flushing.

Reviewed by ____________________  Date __________
Done by     ____________________  Date __________

DRAFT FOR ENGINEERING REVIEW. NOT APPROVED FOR OPERATION.
Unit 1: change from flushing to idle

Before you begin
  [ ]  Unit 1 matches its lineup sheet for flushing.
  [ ]  It has been in flushing long enough to displace what was in it before.

Steps, in order. Confirm each one before the next
  [ ]  1.  STOP   P-101   booster
  [ ]  2.  STOP   P-910   supply
  [ ]  3.  CLOSE  XV-100  tank-outlet
  [ ]  4.  CLOSE  XV-101  inlet
  [ ]  5.  CLOSE  XV-102  outlet

Afterward
  [ ]  Unit 1 matches its lineup sheet for idle.

Reviewed by ____________________  Date __________
Done by     ____________________  Date __________
