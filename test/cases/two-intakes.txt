DRAFT FOR ENGINEERING REVIEW. NOT APPROVED FOR OPERATION.
Membrane Trains
Unit 1: lineup for on-east

Use this sheet only to verify positions. To move anything, use a change sheet.

Flows
  east-intake > XV-101 > membrane > XV-103 > brine-main
  east-intake > XV-101 > membrane > XV-104 > permeate-main
  brine-main > XV-105 > outfall

Valves
  [ ]  OPEN    XV-101  east-inlet       carries the flow
  [ ]  CLOSED  XV-102  west-inlet       contains the flow
  [ ]  OPEN    XV-103  brine-outlet     carries the flow
  [ ]  OPEN    XV-104  permeate-outlet  carries the flow
  [ ]  OPEN    XV-105  brine-dump       carries the flow

Pumps
  none

Reviewed by ____________________  Date __________
Done by     ____________________  Date __________

DRAFT FOR ENGINEERING REVIEW. NOT APPROVED FOR OPERATION.
Membrane Trains
Unit 1: lineup for on-west

Use this sheet only to verify positions. To move anything, use a change sheet.

Flows
  west-intake > XV-102 > membrane > XV-103 > brine-main
  west-intake > XV-102 > membrane > XV-104 > permeate-main
  brine-main > XV-105 > outfall

Valves
  [ ]  CLOSED  XV-101  east-inlet       contains the flow
  [ ]  OPEN    XV-102  west-inlet       carries the flow
  [ ]  OPEN    XV-103  brine-outlet     carries the flow
  [ ]  OPEN    XV-104  permeate-outlet  carries the flow
  [ ]  OPEN    XV-105  brine-dump       carries the flow

Pumps
  none

Reviewed by ____________________  Date __________
Done by     ____________________  Date __________

DRAFT FOR ENGINEERING REVIEW. NOT APPROVED FOR OPERATION.
Membrane Trains
Unit 1: change from on-east to on-west

Before you begin
  [ ]  Unit 1 matches its lineup sheet for on-east.
  [ ]  It has been in on-east long enough to displace what was in it before.

Steps, in order. Confirm each one before the next
  [ ]  1.  CLOSE  XV-101  east-inlet
  [ ]  2.  OPEN   XV-102  west-inlet

Afterward
  [ ]  Unit 1 matches its lineup sheet for on-west.

Reviewed by ____________________  Date __________
Done by     ____________________  Date __________
