DRAFT FOR ENGINEERING REVIEW. NOT APPROVED FOR OPERATION.
Unit 1: lineup for cleaning

Use this sheet only to verify positions. To move anything, use a change sheet.

Flows
  loop-tank > P-101 > discharge > XV-101 > filter > XV-102 > return > XV-103
    > loop-tank
  day-tank > XV-104 > return > XV-103 > loop-tank > P-101 > discharge > XV-101
    > filter > XV-105 > trench

Valves
  [ ]  OPEN  XV-101  inlet    carries the flow
  [ ]  OPEN  XV-102  recycle  carries the flow
  [ ]  OPEN  XV-103  back     carries the flow
  [ ]  OPEN  XV-104  makeup   carries the flow
  [ ]  OPEN  XV-105  purge    carries the flow

Pumps
  [ ]  RUNNING  P-101  circ

Reviewed by ____________________  Date __________
Done by     ____________________  Date __________

DRAFT FOR ENGINEERING REVIEW. NOT APPROVED FOR OPERATION.
Unit 1: lineup for idle

Use this sheet only to verify positions. To move anything, use a change sheet.

Flows
  none

Valves
  [ ]  CLOSED  XV-101  inlet    not in use
  [ ]  CLOSED  XV-102  recycle  not in use
  [ ]  CLOSED  XV-103  back     not in use
  [ ]  CLOSED  XV-104  makeup   not in use
  [ ]  CLOSED  XV-105  purge    not in use

Pumps
  [ ]  STOPPED  P-101  circ

Reviewed by ____________________  Date __________
Done by     ____________________  Date __________

DRAFT FOR ENGINEERING REVIEW. NOT APPROVED FOR OPERATION.
Unit 1: change from idle to cleaning

Before you begin
  [ ]  Unit 1 matches its lineup sheet for idle.

Steps, in order. Confirm each one before the next
  [ ]  1.  OPEN   XV-105  purge
  [ ]  2.  OPEN   XV-103  back
  [ ]  3.  OPEN   XV-102  recycle
  [ ]  4.  OPEN   XV-101  inlet
  [ ]  5.  OPEN   XV-104  makeup
  [ ]  6.  START  P-101   circ

Afterward
  [ ]  Unit 1 matches its lineup sheet for cleaning.

Reviewed by ____________________  Date __________
Done by     ____________________  Date __________

DRAFT FOR ENGINEERING REVIEW. NOT APPROVED FOR OPERATION.
Unit 1: change from cleaning to idle

Before you begin
  [ ]  Unit 1 matches its lineup sheet for cleaning.
  [ ]  It has been in cleaning long enough to displace what was in it before.

Steps, in order. Confirm each one before the next
  [ ]  1.  STOP   P-101   circ
  [ ]  2.  CLOSE  XV-104  makeup
  [ ]  3.  CLOSE  XV-101  inlet
  [ ]  4.  CLOSE  XV-102  recycle
  [ ]  5.  CLOSE  XV-103  back
  [ ]  6.  CLOSE  XV-105  purge

Afterward
  [ ]  Unit 1 matches its lineup sheet for idle.

Reviewed by ____________________  Date __________
Done by     ____________________  Date __________
