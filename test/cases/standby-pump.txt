DRAFT FOR ENGINEERING REVIEW. NOT APPROVED FOR OPERATION.
Unit 1: lineup for on-duty

Use this sheet only to verify positions. To move anything, use a change sheet.

Flows
  tank > P-910 > header
  header > XV-101 > suction > P-101 > discharge > XV-102 > trench

Valves
  [ ]  OPEN  XV-101  inlet   carries the flow
  [ ]  OPEN  XV-102  outlet  carries the flow

Pumps
  [ ]  RUNNING  P-910  duty
  [ ]  STOPPED  P-911  standby
  [ ]  RUNNING  P-101  booster

Reviewed by ____________________  Date __________
Done by     ____________________  Date __________

DRAFT FOR ENGINEERING REVIEW. NOT APPROVED FOR OPERATION.
Unit 1: lineup for on-standby

Use this sheet only to verify positions. To move anything, use a change sheet.

Flows
  tank > P-911 > header
  header > XV-101 > suction > P-101 > discharge > XV-102 > trench

Valves
  [ ]  OPEN  XV-101  inlet   carries the flow
  [ ]  OPEN  XV-102  outlet  carries the flow

Pumps
  [ ]  STOPPED  P-910  duty
  [ ]  RUNNING  P-911  standby
  [ ]  RUNNING  P-101  booster

Reviewed by ____________________  Date __________
Done by     ____________________  Date __________

DRAFT FOR ENGINEERING REVIEW. NOT APPROVED FOR OPERATION.
Unit 1: change from on-duty to on-standby

Before you begin
  [ ]  Unit 1 matches its lineup sheet for on-duty.
  [ ]  It has been in on-duty long enough to displace what was in it before.

Steps, in order. Confirm each one before the next
  [ ]  1.  STOP   P-101  booster
  [ ]  2.  STOP   P-910  duty
  [ ]  3.  START  P-911  standby
  [ ]  4.  START  P-101  booster

Afterward
  [ ]  Unit 1 matches its lineup sheet for on-standby.

Reviewed by ____________________  Date __________
Done by     ____________________  Date __________
