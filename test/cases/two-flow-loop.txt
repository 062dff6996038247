DRAFT FOR ENGINEERING REVIEW. NOT APPROVED FOR OPERATION.
Unit 1: lineup for idle

Use this sheet only to verify positions. To move anything, use a change sheet.

Flows
  none

Valves
  [ ]  CLOSED  XV-101  inlet   not in use
  [ ]  CLOSED  XV-102  outlet  not in use

Pumps
  [ ]  STOPPED  P-910  circ
  [ ]  STOPPED  P-101  booster

Reviewed by ____________________  Date __________
Done by     ____________________  Date __________

DRAFT FOR ENGINEERING REVIEW. NOT APPROVED FOR OPERATION.
Unit 1: lineup for circulating

Use this sheet only to verify positions. To move anything, use a change sheet.

Flows
  tank > P-910 > header
  header > XV-101 > filter > P-101 > discharge > XV-102 > tank

Valves
  [ ]  OPEN  XV-101  inlet   carries the flow
  [ ]  OPEN  XV-102  outlet  carries the flow

Pumps
  [ ]  RUNNING  P-910  circ
  [ ]  RUNNING  P-101  booster

Reviewed by ____________________  Date __________
Done by     ____________________  Date __________

DRAFT FOR ENGINEERING REVIEW. NOT APPROVED FOR OPERATION.
Unit 1: change from idle to circulating

Before you begin
  [ ]  Unit 1 matches its lineup sheet for idle.

Steps, in order. Confirm each one before the next
  [ ]  1.  OPEN   XV-102  outlet
  [ ]  2.  OPEN   XV-101  inlet
  [ ]  3.  START  P-910   circ
  [ ]  4.  START  P-101   booster

Afterward
  [ ]  Unit 1 matches its lineup sheet for circulating.

Reviewed by ____________________  Date __________
Done by     ____________________  Date __________
